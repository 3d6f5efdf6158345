// A question as it's saved.
import ../share/terms { Wording }

pub data Question {
  wording: Wording,
  asker_id: Text,
  asked_at: Moment,
  cutoff: Moment,

  // A post that shapes someone's first number gets no credit for it. So with a blind start, people
  // give that number before they read anything.
  is_blind: Bool,
}

// Whether numbers can still be given and revised. The cutoff itself is already too late.
pub fn Question.is_open(self, now: Moment) -> Bool {
  claim result == (now < @cutoff)

  now < @cutoff
}
