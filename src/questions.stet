// What a shift lead does with a question.
import calls { Seen }
import server/backend { Staff, Tx }
import ../share/terms { Observation, Outcome, Wording }
import ./access
import ./question { Question, Verdict }
import ./state { State }

// Returns the new question's id.
export mutation ask(
  _: Staff,
  edit db: State,
  edit tx: Tx,
  wording: Wording,
  cutoff: Moment,
  is_blind: Bool,
) -> Text {
  check_cutoff(cutoff, tx.now)
  id = tx.new_id()
  question = Question { wording, asker_id: tx.user_id, asked_at: tx.now, cutoff, is_blind }
  db.questions.insert(id, question)
  id
}

// Records what happened, or corrects the record. `seen` is how many records the lead had been
// shown, so that they don't overrule another lead unawares.
export mutation settle(
  _: Staff,
  edit db: State,
  edit tx: Tx,
  id: Text,
  seen: Seen<Int>,
  outcome: Outcome,
  observation: Observation,
) {
  var question = access.question(db, id)
  seen.check_unchanged(
    question.verdicts.size,
    "Another outcome has just been recorded. Check it, and try again.",
  )
  if question.verdicts.last() is some(last)
      and last.outcome == outcome
      and last.observation == observation {
    fail calls.invalid("That's already what the record says.")
  }

  // The weather may arrive before the cutoff.
  if question.is_open(tx.now) { question.cutoff = tx.now }
  question.verdicts.push(Verdict { outcome, observation, lead_id: tx.user_id, at: tx.now })
  db.questions.put(id, question)
}

// The upper limit catches a mistyped year.
fn check_cutoff(cutoff: Moment, now: Moment) {
  if cutoff <= now {
    fail calls.invalid("That time has already passed. Choose a later one.", field: "cutoff")
  }

  if cutoff > now + 24h * 366 {
    fail calls.invalid("Choose a cutoff within the next year.", field: "cutoff")
  }
}
