// A question together with its numbers and its posts, for someone who may read them.
import ./credit
import ./path { Move, Path }
import ./question { Question }
import ./scoring { Score }
import ./state { Post }

// `paths` are in the order that they began, and `posts` in the order of their numbers.
pub data Debate { id: Text, question: Question, paths: List<Path>, posts: List<Post> }

// The paths without their hindsight. Score from these, and use `paths` only to show what was said.
pub fn Debate.counted_paths(self) -> List<Path> {
  claim identical(result, credit.counted_paths(self))

  known_at = @question.known_at()
  @paths.filter_map(it => it.counted(known_at))
}

// Everyone's moves that count, oldest first.
pub fn Debate.counted_moves(self) -> List<Move> {
  claim is_permutation(result, credit.all_moves(credit.counted_paths(self)))
  claim every i in 1..result.size { result[i - 1].at <= result[i].at }
  claim identical(result, oldest_first(credit.all_moves(credit.counted_paths(self))))

  known_at = @question.known_at()
  proof credit.counted_moves_agree(@paths, known_at)
  oldest_first(@paths.flat_map(it => it.counted_moves(known_at)))
}

fn oldest_first(take moves: List<Move>) -> List<Move> { moves.sorted_by(move => move.at) }

pub fn Debate.path_of(self, forecaster_id: Str) -> Path? {
  @paths.first_where(it => it.forecaster_id == forecaster_id)
}

// For a number that a revision has named, since posts are never removed.
pub fn Debate.post(self, number: Int) -> Post {
  @posts.first_where(post => post.number == number) else panic("a revision names a saved post")
}

pub fn Debate.median(self) -> Int? { path.median(@counted_paths().map(it => it.last())) }

pub fn Debate.first_median(self) -> Int? { path.median(@counted_paths().map(it => it.first)) }

// It's empty until there's a truth to measure by.
pub fn Debate.ranking(self) -> List<Score> {
  spec counted = credit.counted_paths(self)
  spec moves = credit.all_moves(counted)
  claim if credit.truth_of(@question) is none { result.is_empty() }
  claim if credit.truth_of(@question) is some(truth) {
    every score in result {
      score.tally.toward == credit.toward(moves, score.post_number, truth)
        and score.tally.away == credit.away(moves, score.post_number, truth)
    }
  }

  claim if credit.truth_of(@question) is some(truth) {
    result.sum(it => it.tally.toward - it.tally.away)
      == counted.sum(it => credit.net_gain(it, truth))
  }

  claim every score in result {
    any move in moves { move.post_number == score.post_number }
  }

  claim if credit.truth_of(@question) is not none {
    every move in moves {
      any score in result { move.post_number == score.post_number }
    }
  }

  claim result.all_distinct(score => score.post_number)
  claim every i in 1..result.size { scoring.is_ahead(result[i - 1], result[i]) }

  truth = @question.truth() else return []
  proof credit.all_add_up(counted, truth)
  scoring.rank_posts(@counted_moves(), truth)
}

// `unsaid` is the same question, had no hindsight number been given and no time recorded.
pub proof fn hindsight_changes_no_score(timed: Debate, unsaid: Debate) {
  require identical(unsaid.paths, credit.counted_paths(timed))
  require credit.known_at_of(unsaid.question) is none
  require credit.truth_of(unsaid.question) == credit.truth_of(timed.question)

  // The standings and the Brier scores are worked out from the paths that count.
  claim identical(timed.counted_paths(), unsaid.counted_paths())
  claim identical(timed.ranking(), unsaid.ranking())
  claim timed.median() == unsaid.median() and timed.first_median() == unsaid.first_median()

  prove identical(timed.counted_paths(), unsaid.counted_paths())
  prove identical(timed.counted_moves(), unsaid.counted_moves())
}
