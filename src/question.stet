// A question as it's saved.
import ../share/terms { Observation, Outcome, Percent, Phase, Wording }
import ./credit

pub data Verdict {
  outcome: Outcome,
  observation: Observation,
  lead_id: Text,
  at: Moment,

  // When the answer became known, if the lead has said. Numbers from then on are hindsight.
  known_at: Moment? = none,
}

pub data Question {
  wording: Wording,
  asker_id: Text,
  asked_at: Moment,
  cutoff: Moment,

  // A post that shapes someone's first number gets no credit for it. So with a blind start, people
  // give that number before they read anything.
  is_blind: Bool,

  // The last one stands, and any before it have been corrected.
  verdicts: List<Verdict> = [],

  // A lead has pressed Close now. The cutoff says when, but a clock can be set back across that.
  is_closed_by_lead: Bool = false,
}

// Whether numbers can still be given and revised. The cutoff itself is already too late.
pub fn Question.is_open(self, now: Moment) -> Bool {
  // Not even a clock that's set back reopens a question that a lead has closed or settled.
  claim result == (now < @cutoff and not @is_closed_by_lead and @outcome() is none)

  now < @cutoff and not @is_closed_by_lead and @verdicts.is_empty()
}

pub fn Question.outcome(self) -> Outcome? { @verdicts.last()?.outcome }

// A correction doesn't change this.
pub fn Question.settled_at(self) -> Moment? { @verdicts.first()?.at }

// It's none while there's no outcome, and for a question that was called off.
pub fn Question.truth(self) -> Percent? {
  claim result == credit.truth_of(self)

  @outcome()?.truth
}

// The standing record's time, from which numbers are hindsight.
pub fn Question.known_at(self) -> Moment? {
  claim result == credit.known_at_of(self)

  @verdicts.last()?.known_at
}

pub fn Question.phase(self, now: Moment) -> Phase {
  if @outcome() is some(outcome) { return :settled(outcome) }
  if @is_open(now) { :open } else { :waiting }
}
