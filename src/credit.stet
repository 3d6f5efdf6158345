// What the brief says about credit, written from the saved numbers alone. Claims measure the code
// against these, so they call none of it, and nothing here is built.
import ../share/terms { Percent }
import ./debate { Debate }
import ./path { Move, Path, Revision }
import ./question { Question }
import ./state { Post }

// The newest record of what happened decides.
pub spec fn truth_of(question: Question) -> Int? {
  newest = question.verdicts.last() else return none
  match newest.outcome {
    :yes => 100
    :no => 0
    :called_off => none
  }
}

pub spec fn known_at_of(question: Question) -> Moment? {
  newest = question.verdicts.last() else return none
  newest.known_at
}

// A late post earns no credit.
pub spec fn is_late(post: Post, question: Question) -> Bool {
  post.was_in_time == false or (post.was_in_time is none and post.at >= question.cutoff)
}

// How much closer to the truth `to` is than `from`.
pub spec fn gain(from: Int, to: Int, truth: Int) -> Int {
  max(from - truth, truth - from) - max(to - truth, truth - to)
}

// Their number once they had made that many revisions.
pub spec fn number_after(path: Path, count: Int) -> Percent {
  if count == 0 { path.first } else { path.revisions[count - 1].percent }
}

pub spec fn last_number(path: Path) -> Percent { number_after(path, path.revisions.size) }

// The net distance between a forecaster's first and last numbers.
pub spec fn net_gain(path: Path, truth: Int) -> Int { gain(path.first, last_number(path), truth) }

// The mean of the two. If that isn't whole, it's the next whole number toward `to`.
pub spec fn halfway(from: Percent, to: Percent) -> Percent {
  if to > from { (from + to + 1) / 2 } else { (from + to) / 2 }
}

// A revision goes from the number before it, and is credited to the post that it named. If it named
// two, the first takes the forecaster halfway, and the second goes on from there.
pub spec fn moves_in(path: Path, i: Int) -> [Move] {
  require 0 <= i < path.revisions.size

  Revision { percent: to, post_number, at, second_post_number } = path.revisions[i]
  forecaster_id = path.forecaster_id
  from = number_after(path, i)
  second = second_post_number
    else return [Move { forecaster_id, post_number, from, to, at, ends_halfway: false }]

  middle = halfway(from, to)
  [
    Move { forecaster_id, post_number, from, to: middle, at, ends_halfway: true },
    Move { forecaster_id, post_number: second, from: middle, to, at, ends_halfway: false },
  ]
}

// The moves of that many revisions, from the first.
pub spec fn moves_up_to(path: Path, count: Int) -> [Move] {
  require 0 <= count <= path.revisions.size

  range_list(0, count).flat_map(i => moves_in(path, i))
}

pub spec fn moves_of(path: Path) -> [Move] { moves_up_to(path, path.revisions.size) }

pub spec fn all_moves(paths: [Path]) -> [Move] { paths.flat_map(it => moves_of(it)) }

pub spec fn points(move: Move, truth: Int) -> Int { gain(move.from, move.to, truth) }

// The points that the moves which named a post went toward the truth.
pub spec fn toward(moves: [Move], post_number: Int, truth: Int) -> Int {
  moves.sum(it => max(0, points_for(post_number, it, truth)))
}

pub spec fn away(moves: [Move], post_number: Int, truth: Int) -> Int {
  moves.sum(it => max(0, -points_for(post_number, it, truth)))
}

pub spec fn points_for(post_number: Int, move: Move, truth: Int) -> Int {
  if move.post_number == post_number { points(move, truth) } else { 0 }
}

// The net points that one forecaster's revisions give a post. With a truth of 100, a move up is
// plus and a move down is minus.
pub spec fn given(path: Path, post_number: Int, truth: Int) -> Int {
  moves_of(path).sum(it => points_for(post_number, it, truth))
}

// ## Hindsight

// Whether their number after that many revisions, or any before it, came once the answer was known.
pub spec fn is_hindsight(path: Path, count: Int, known_at: Moment?) -> Bool {
  require count <= path.revisions.size

  known = known_at else return false
  path.began_at >= known or any i in 0..count { path.revisions[i].at >= known }
}

// How many of their revisions count.
pub spec fn counted_revisions(path: Path, known_at: Moment?) -> Int {
  claim 0 <= result <= path.revisions.size

  range_list(0, path.revisions.size).count(i => not is_hindsight(path, i + 1, known_at))
}

// How many of their numbers are hindsight, the first included.
pub spec fn hindsight_count(path: Path, known_at: Moment?) -> Int {
  range_list(0, path.revisions.size + 1).count(i => is_hindsight(path, i, known_at))
}

// The path as it would be if no hindsight number had ever been given.
pub spec fn counted(path: Path, known_at: Moment?) -> Path? {
  claim if result is some(kept) {
    kept.first == path.first and kept.forecaster_id == path.forecaster_id
  }

  if is_hindsight(path, 0, known_at) { return none }
  Path { ..path, revisions: path.revisions[..counted_revisions(path, known_at)] }
}

pub spec fn counted_paths(debate: Debate) -> [Path] {
  claim result.size <= debate.paths.size

  debate.paths.filter_map(it => counted(it, known_at_of(debate.question)))
}

pub spec fn counted_moves_of(path: Path, known_at: Moment?) -> [Move] {
  kept = counted(path, known_at) else return []
  moves_of(kept)
}

// ## Lemmas

// The brief's promise, whether it happened or not.
pub proof fn add_up(path: Path, truth: Percent) {
  claim moves_of(path).sum(it => points(it, truth)) == net_gain(path, truth)
  claim net_gain(path, 100) == last_number(path) - path.first
  claim net_gain(path, 0) == path.first - last_number(path)

  add_up_so_far(path, truth, path.revisions.size)
}

// Each move begins where the one before it ended, so the numbers between cancel out.
pub proof fn add_up_so_far(path: Path, truth: Percent, count: Int) {
  require 0 <= count <= path.revisions.size

  claim moves_up_to(path, count).sum(it => points(it, truth))
    == gain(path.first, number_after(path, count), truth)

  if count > 0 { add_up_so_far(path, truth, count - 1) }
}

pub proof fn all_add_up(paths: [Path], truth: Percent) {
  claim all_moves(paths).sum(it => points(it, truth)) == paths.sum(it => net_gain(it, truth))

  prove every path in paths {
    moves_of(path).sum(it => points(it, truth)) == net_gain(path, truth)
  } by {
    add_up(path, truth)
  }
}

// The same for one forecaster's moves, picked out of everyone's.
pub proof fn own_add_up(paths: [Path], id: Str, truth: Percent) {
  claim all_moves(paths).filter(it => it.forecaster_id == id).sum(it => points(it, truth))
    == paths.filter(it => it.forecaster_id == id).sum(it => net_gain(it, truth))

  if paths.last() is some(last) {
    own_add_up(paths[..paths.size - 1], id, truth)
    add_up(last, truth)
    prove moves_of(last).filter(it => it.forecaster_id == id).sum(it => points(it, truth))
      == if last.forecaster_id == id { net_gain(last, truth) } else { 0 }
  }
}

// A revision changes only the totals of the posts that it names, and a no scores each total the
// other way.
pub proof fn revision_adds_its_moves(earlier: Path, later: Path, newest: Revision) {
  require later.forecaster_id == earlier.forecaster_id, later.first == earlier.first
  require later.revisions == earlier.revisions + [newest]

  spec from = last_number(earlier)
  spec middle = if newest.second_post_number is none {
    newest.percent
  } else {
    halfway(from, newest.percent)
  }

  claim every number: Int {
    change = (if number == newest.post_number { middle - from } else { 0 })
      + (if number == newest.second_post_number { newest.percent - middle } else { 0 })
    given(later, number, 100) == given(earlier, number, 100) + change
      and given(earlier, number, 0) == -given(earlier, number, 100)
      and given(later, number, 0) == -given(later, number, 100)
  }

  same_start_same_moves(earlier, later, earlier.revisions.size)
  prove identical(moves_of(later), moves_of(earlier) + moves_in(later, earlier.revisions.size))
}

// The moves that count are those of the revisions that count, and the hindsight ones follow them.
// So the halves of a shared move are never parted.
pub proof fn counted_moves_come_first(path: Path, known_at: Moment?) {
  spec kept = counted_moves_of(path, known_at)
  claim identical(kept, moves_up_to(path, counted_revisions(path, known_at)))
  claim kept.size <= moves_of(path).size and identical(kept, moves_of(path)[..kept.size])

  count = counted_revisions(path, known_at)
  if counted(path, known_at) is some(shorter) { same_start_same_moves(shorter, path, count) }
  earlier_moves_come_first(path, count, path.revisions.size)
}

// A revision's moves don't depend on the revisions after it.
proof fn same_start_same_moves(a: Path, b: Path, count: Int) {
  require a.forecaster_id == b.forecaster_id, a.first == b.first
  require 0 <= count <= min(a.revisions.size, b.revisions.size)
  require every i in 0..count { a.revisions[i] == b.revisions[i] }

  claim identical(moves_up_to(a, count), moves_up_to(b, count))

  if count > 0 { same_start_same_moves(a, b, count - 1) }
}

proof fn earlier_moves_come_first(path: Path, fewer: Int, more: Int) {
  require 0 <= fewer <= more <= path.revisions.size

  spec (start, whole) = (moves_up_to(path, fewer), moves_up_to(path, more))
  claim start.size <= whole.size and identical(start, whole[..start.size])

  if fewer < more { earlier_moves_come_first(path, fewer, more - 1) }
}

// Leaving out hindsight moves is the same as taking the moves of the paths that count.
pub proof fn counted_moves_agree(paths: [Path], known_at: Moment?) {
  claim identical(
    paths.flat_map(it => counted_moves_of(it, known_at)),
    all_moves(paths.filter_map(it => counted(it, known_at))),
  )

  if paths.size > 0 { counted_moves_agree(paths[..paths.size - 1], known_at) }
}
