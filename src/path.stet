// One forecaster's numbers on one question, and the points that each change of mind is worth.
import ../share/halves
import ../share/terms { Percent }
import ./credit

// A revision names a post by its number in the thread, and may name a second to share the move.
// The halfway point isn't saved, so nothing that reads a forecaster's numbers can come across it.
pub data Revision {
  percent: Percent,
  post_number: Int,
  at: Moment,
  second_post_number: Int? = none,
}

pub data Path {
  forecaster_id: Text,
  first: Percent,
  began_at: Moment,
  revisions: List<Revision> = [],
}

// What one post is credited with: a whole revision, or half of a shared one. It's never saved, so
// it can't be out of step.
pub data Move {
  forecaster_id: Text,
  post_number: Int,
  from: Percent,
  to: Percent,
  at: Moment,
  ends_halfway: Bool,  // It's the first of two halves, so `to` was never their number.
}

// How many points closer to the truth `to` is than `from`, which is negative if it's further away.
// The truth is 100 for something that happened, and 0 for something that didn't.
pub fn points(from: Percent, to: Percent, truth: Percent) -> Int {
  claim if truth == 100 { result == to - from }
  claim if truth == 0 { result == from - to }

  (from - truth).abs() - (to - truth).abs()
}

pub fn Move.points(self, truth: Percent) -> Int {
  claim if truth == 100 { result == @to - @from }
  claim if truth == 0 { result == @from - @to }

  points(@from, @to, truth)
}

pub fn Path.last(self) -> Percent {
  claim result == credit.last_number(self)

  @revisions.last()?.percent else @first
}

// How much closer to the truth they ended than they began.
pub fn Path.net(self, truth: Percent) -> Int {
  claim result == credit.net_gain(self, truth)

  points(@first, @last(), truth)
}

pub fn Path.changed_at(self) -> Moment { @revisions.last()?.at else @began_at }

// Their number at that time, or none if they hadn't given one yet.
pub fn Path.percent_at(self, time: Moment) -> Percent? {
  // It's a number that they gave, and never a halfway point.
  claim if result is some(percent) {
    percent == @first or @revisions.any(it => it.percent == percent)
  }

  if time < @began_at { return none }
  @revisions.last_where(revision => revision.at <= time)?.percent else @first
}

// Whether the number that `percent_at` gives is hindsight.
pub fn Path.is_hindsight_at(self, time: Moment, known_at: Moment?) -> Bool {
  if time < @began_at { return false }
  revised = @revisions.find_last_where(revision => revision.at <= time).map(i => i + 1) else 0
  revised >= @counted_size(known_at)
}

// How many of their numbers count, the first included. The rest are hindsight, even one whose own
// time is earlier because the clock was set back.
pub fn Path.counted_size(self, known_at: Moment?) -> Int {
  claim 0 <= result <= @revisions.size + 1
  claim every i in 0..=@revisions.size { credit.is_hindsight(self, i, known_at) == (i >= result) }
  claim credit.counted_revisions(self, known_at) == max(result - 1, 0)
  claim credit.hindsight_count(self, known_at) == @revisions.size + 1 - result

  known = known_at else return @revisions.size + 1
  if @began_at >= known { return 0 }
  (@revisions.find_where(revision => revision.at >= known) else @revisions.size) + 1
}

// The path without its hindsight, which is none if even the first number is hindsight.
pub fn Path.counted(self, known_at: Moment?) -> Path? {
  claim identical(result, credit.counted(self, known_at))

  // Nobody is scored on a number that they gave once they could know the answer.
  claim if result is some(kept) and known_at is some(known) {
    kept.began_at < known and kept.revisions.all(it => it.at < known)
  }

  // Nor does anyone lose a number if they gave them all in time, or if there's no time.
  claim if known_at is none { identical(result, some(self)) }
  claim if known_at is some(known) and @began_at < known and @revisions.all(it => it.at < known) {
    identical(result, some(self))
  }

  size = @counted_size(known_at)
  if size == 0 { return none }
  Path { ..self, revisions: @revisions[..size - 1] }
}

pub fn Path.moves(self) -> List<Move> {
  // Each revision is one move for each post that it named.
  claim identical(result, credit.moves_of(self))

  // The page counts revisions by this.
  claim result.count(move => not move.ends_halfway) == @revisions.size

  // Whatever happens, the credits add up to the net distance from the first number to the last.
  claim result.sum(move => move.points(100)) == @last() - @first
  claim result.sum(move => move.points(0)) == @first - @last()

  @moves_up_to(@revisions.size)
}

// The moves of `counted`, without the cost of copying the path.
pub fn Path.counted_moves(self, known_at: Moment?) -> List<Move> {
  claim identical(result, credit.counted_moves_of(self, known_at))

  proof credit.counted_moves_come_first(self, known_at)
  size = @counted_size(known_at)
  if size == 0 { return [] }
  @moves_up_to(size - 1)
}

// The moves of that many revisions, from the first.
fn Path.moves_up_to(self, count: Int) -> List<Move> {
  require 0 <= count <= @revisions.size

  claim identical(result, credit.moves_up_to(self, count))

  var moves = List<Move>(), from = @first
  for Revision { percent, post_number, at, second_post_number } in @revisions[..count] {
    whole = Move {
      forecaster_id: @forecaster_id,
      post_number,
      from,
      to: percent,
      at,
      ends_halfway: false,
    }

    if second_post_number is some(second) {
      middle = halves.halfway(from, percent)
      moves.push(Move { ..whole, to: middle, ends_halfway: true })
      moves.push(Move { ..whole, post_number: second, from: middle })
    } else {
      moves.push(whole)
    }

    from = percent
  }

  moves
}

// The sum of the moves that they've credited to that post, with up as plus and down as minus.
pub fn Path.total_for(self, post_number: Int) -> Int {
  claim result == credit.given(self, post_number, 100)

  @moves().sum(move => if move.post_number == post_number { move.to - move.from } else { 0 })
}

// The middle of the forecasters' numbers. Halfway between two of them is rounded up.
pub fn median(numbers: [Percent]) -> Int? {
  claim (result is none) == numbers.is_empty()

  // It's halfway between the two middle numbers, which are the same one if there's an odd count.
  spec in_order = numbers.sorted()
  claim if result is some(middle) {
    0 <= 2 * middle - in_order[(numbers.size - 1) / 2] - in_order[numbers.size / 2] <= 1
  }

  // So no minority can drag it to their side: at most half are above it, and at most half below.
  claim if result is some(middle) {
    2 * numbers.count(it => it > middle) <= numbers.size
      and 2 * numbers.count(it => it < middle) <= numbers.size
  }

  if numbers.is_empty() { return none }
  sorted = numbers.sorted()
  (sorted[(sorted.size - 1) / 2] + sorted[sorted.size / 2] + 1) / 2
}
