// A question together with its numbers and its posts, for someone who may read them.
import ./path { Move, Path }
import ./question { Question }
import ./scoring { Score }
import ./state { Post }

// `paths` are in the order that they began, and `posts` in the order of their numbers.
pub data Debate { id: Text, question: Question, paths: List<Path>, posts: List<Post> }

// Everyone's moves, oldest first.
pub fn Debate.moves(self) -> List<Move> {
  @paths.flat_map(it => it.moves()).sorted_by(move => move.at)
}

pub fn Debate.path_of(self, forecaster_id: Str) -> Path? {
  @paths.first_where(it => it.forecaster_id == forecaster_id)
}

// For a number that a revision has named, since posts are never removed.
pub fn Debate.post(self, number: Int) -> Post {
  @posts.first_where(post => post.number == number) else panic("a revision names a saved post")
}

pub fn Debate.median(self) -> Int? { path.median(@paths.map(it => it.last())) }

pub fn Debate.first_median(self) -> Int? { path.median(@paths.map(it => it.first)) }

// It's empty until there's a truth to measure by.
pub fn Debate.ranking(self) -> List<Score> {
  truth = @question.truth() else return []
  scoring.rank_posts(@moves(), truth)
}
