import ./saved_office { path_of }

fn ranked(paths: [path.Path], truth: Percent) -> List<(Int, Int, Int)> {
  scores = rank_posts(paths.flat_map(it => it.moves()), truth)
  scores.map(score => (score.post_number, score.tally.toward, score.tally.away))
}

test "a post that moves people both ways is ranked by the difference" {
  paths = [path_of("ann", 30, [(80, 2), (55, 1)]), path_of("bo", 60, [(15, 2), (25, 3)])]
  expect ranked(paths, 100) == [(3, 10, 0), (2, 50, 45), (1, 0, 25)]
  expect ranked(paths, 0) == [(1, 25, 0), (2, 45, 50), (3, 0, 10)]
}

test "of two posts that tie, the earlier comes first" {
  expect ranked([path_of("ann", 30, [(40, 5), (50, 4)])], 100) == [(4, 10, 0), (5, 10, 0)]
}

expect ranked([], 100).is_empty()
expect brier([]) is none
expect brier([50, -100]) == 0.625
expect [9, 4, 4, -2].map(net => place(net, [9, 4, 4, -2])) == [1, 2, 2, 4]

test "the posts' points add up to how far everyone came" (
  people: List<(Percent, List<(Percent, u8)>)>,
) {
  paths = people.map(((first, steps)) => {
    path_of("", first, steps.map(((percent, post)) => (percent, Int(post % 4))))
  })

  gained = paths.sum(it => it.last() - it.first)
  expect ranked(paths, 100).sum(((_, toward, away)) => toward - away) == gained
  expect ranked(paths, 0).sum(((_, toward, away)) => toward - away) == -gained
}
