import ./office { hour }
import ./saved_office { path_of }

test "a forecaster who overshoots and comes back credits each post with its own move" {
  moves = path_of("ann", 30, [(80, 2), (55, 1)]).moves()
  expect moves.map(move => (move.post_number, move.points(100))) == [(2, 50), (1, -25)]
  expect moves.map(move => move.points(0)) == [-50, 25]
}

// Ann goes from 30 to 60 because of posts 1 and 2, and then to 5 because of posts 3 and 1.
fn shared_path() -> Path {
  var path = path_of("ann", 30, [(60, 1), (5, 3)])
  path.revisions[0].second_post_number = 2
  path.revisions[1].second_post_number = 1
  path
}

test "two posts share a move by halves, and the first gets an odd point" {
  moves = shared_path().moves()
  expect moves.map(it => (it.post_number, Int(it.from), Int(it.to), it.ends_halfway))
    == [(1, 30, 45, true), (2, 45, 60, false), (3, 60, 32, true), (1, 32, 5, false)]
  expect [1, 2, 3].map(number => shared_path().total_for(number)) == [-12, 15, -28]
}

test "the halves of a move count together, and the halfway point is never their number" {
  path = shared_path()
  expect [1, 2, 3].map(count => Int(path.counted_moves(hour(count)).size)) == [0, 2, 4]
  expect [1, 2, 3].map(count => path.counted(hour(count))?.last() else -1) == [30, 60, 5]
  expect [0, 1, 2].map(count => path.percent_at(hour(count)) else -1) == [30, 60, 5]
}

test "someone who never revises has no moves, and ends where they began" {
  path = path_of("ann", 30, [])
  expect path.moves().is_empty() and path.last() == 30
}

test "a path has no number before its first, and then the latest one so far" {
  path = path_of("ann", 30, [(80, 2), (55, 1)])
  expect [-1, 0, 1, 2, 9].map(count => path.percent_at(hour(count)) else -1) == [-1, 30, 80, 55, 55]
}

test "a number from the very moment when the answer was known is hindsight" {
  path = path_of("ann", 30, [(80, 2), (55, 1)])
  expect path.counted(hour(0)) is none
  expect path.counted(hour(1)) == path_of("ann", 30, [])
  expect path.counted(hour(1) + 1ms) == path_of("ann", 30, [(80, 2)])
  expect path.counted(each(some(hour(3)), none)) == path
}

test "so is every later number, even if the clock was set back" {
  var path = path_of("ann", 30, [(80, 2), (55, 1), (60, 2)])
  path.revisions[2].at = hour(-1)
  expect path.counted(hour(2)) == path_of("ann", 30, [(80, 2)])
  expect path.counted(hour(0)) is none
}

expect median([]) is none
expect median([90, 10, 20]) == 20
expect median([90, 10, 45, 20]) == 33
expect median([0, 1]) == 1
expect median([100, 0, 0, 0]) == 0
