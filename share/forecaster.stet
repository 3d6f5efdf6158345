// One person's numbers on a question, as its screen is sent them.
import ./terms { Percent }

pub data Forecaster {
  key id: Text,
  name: Text,
  is_me: Bool,
  began_at: Moment,
  first: Percent,
  last: Percent,           // their very last, which may be hindsight
  last_counted: Percent?,  // none if even their first is hindsight
  moves: List<ShownMove>,

  // How much closer to the truth they came with the numbers that count, and then with hindsight.
  // Someone who isn't scored has no `net`.
  net: Int?,
  hindsight_net: Int?,
}

pub data ShownMove {
  forecaster: Text,
  post_number: Int,
  post_author: Text,
  from: Percent,
  to: Percent,
  at: Moment,
  ends_halfway: Bool,  // It's the first of two halves, so `to` was never their number.
  points: Int?,
  is_hindsight: Bool,  // Its points then count nowhere.
}

// One change of their number, whether one post caused it or two.
pub data ShownRevision { at: Moment, is_hindsight: Bool }

// A revision that two posts share is two moves, so count these and not `moves`.
pub fn Forecaster.revisions(self) -> List<ShownRevision> {
  @moves.filter_map(move => {
    if move.ends_halfway { return none }
    ShownRevision { at: move.at, is_hindsight: move.is_hindsight }
  })
}

pub fn Forecaster.begins_in_hindsight(self) -> Bool { @last_counted is none }

pub fn Forecaster.ends_in_hindsight(self) -> Bool {
  @begins_in_hindsight() or @moves.any(it => it.is_hindsight)
}
