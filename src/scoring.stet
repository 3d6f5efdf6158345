// Ranks posts by how far they moved people toward the truth, or away from it.
import ../share/terms { Percent }
import ./credit
import ./path { Move }

// Points in each direction. Neither is ever negative.
pub data Tally { toward: Int = 0, away: Int = 0 }

pub fn Tally.net(self) -> Int { @toward - @away }

pub fn Tally.add(edit self, points: Int) {
  if points > 0 { @toward += points } else { @away -= points }
}

pub data Score { post_number: Int, tally: Tally }

// Every post that moved someone, best first. Of two that tie, the earlier comes first.
pub fn rank_posts(moves: [Move], truth: Percent) -> List<Score> {
  // A post gets the points of just the moves that named it.
  claim every score in result { is_tally_of(score.tally, score.post_number, moves, truth) }

  // No credited post is left out, and no point is lost or counted twice.
  claim every move in moves {
    any score in result { score.post_number == move.post_number }
  }

  claim result.sum(score => score.tally.toward - score.tally.away)
    == moves.sum(move => credit.points(move, truth))

  // A post that moved nobody isn't listed, and none is listed twice.
  claim every score in result {
    any move in moves { move.post_number == score.post_number }
  }

  claim result.all_distinct(score => score.post_number)

  claim every i in 1..result.size { is_ahead(result[i - 1], result[i]) }

  var tallies = Map<Int, Tally>()
  for done, move in moves {
    invariant every number: Int {
      is_tally_of(tallies.get(number) else Tally {}, number, moves[..done], truth)
    }

    invariant tallies.values().sum(it => it.toward - it.away)
      == moves[..done].sum(it => credit.points(it, truth))

    tallies.get_or_insert(move.post_number, Tally {}).add(move.points(truth))
  }

  scores = tallies.map((post_number, tally) => Score { post_number, tally })
  prove every score in scores {
    any move in moves { move.post_number == score.post_number }
  }

  scores.sorted_by(score => (-score.tally.net(), score.post_number))
}

pub spec fn is_ahead(a: Score, b: Score) -> Bool {
  lead = (a.tally.toward - a.tally.away) - (b.tally.toward - b.tally.away)
  lead > 0 or (lead == 0 and a.post_number < b.post_number)
}

spec fn is_tally_of(tally: Tally, post_number: Int, moves: [Move], truth: Percent) -> Bool {
  tally.toward == credit.toward(moves, post_number, truth)
    and tally.away == credit.away(moves, post_number, truth)
}

// The place of `net` among all of `nets`, from 1. Those that tie share a place.
pub fn place(net: Int, nets: [Int]) -> Int { 1 + nets.count(other => other > net) }

// More points always mean a better place, and only the most come first.
pub proof fn places_follow_points(a: Int, b: Int, nets: [Int]) {
  require nets.has(a), nets.has(b)

  claim (place(a, nets) < place(b, nets)) == (a > b)
  claim (place(a, nets) == 1) == nets.all(other => other <= a)
}

// The Brier score of forecasts that missed the truth by these many points: 0 is perfect, and 1 is
// as wrong as can be.
pub fn brier(misses: [Int]) -> F64? {
  if misses.is_empty() { return none }
  F64(misses.sum(miss => miss * miss)) / (10_000.0 * F64(misses.size))
}
