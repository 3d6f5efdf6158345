// What a shift lead does with a question.
import calls { Edit, Seen }
import server/backend { Staff, Tx }
import ../share/terms { Observation, Outcome, Wording }
import ./access
import ./question { Question, Verdict }
import ./state { State }

// Returns the new question's id.
export mutation ask(
  _: Staff,
  edit db: State,
  edit tx: Tx,
  wording: Wording,
  cutoff: Moment,
  is_blind: Bool,
) -> Text {
  check_cutoff(cutoff, tx.now)
  id = tx.new_id()
  question = Question { wording, asker_id: tx.user_id, asked_at: tx.now, cutoff, is_blind }
  db.questions.insert(id, question)
  id
}

// What a lead can change while a question is open.
pub data Terms { wording: Wording, cutoff: Moment }

export mutation amend(
  _: Staff,
  edit db: State,
  edit tx: Tx,
  id: Text,
  change: Edit<Terms>,
) -> Terms {
  var question = open_question(db, id, tx.now)
  terms = change.over(Terms { wording: question.wording, cutoff: question.cutoff })
  if terms.wording != question.wording and access.headcount(db, id) > 0 {
    fail calls.invalid("Someone has given a number for this wording, so it can't change now.")
  }

  check_cutoff(terms.cutoff, tx.now)
  question.wording = terms.wording
  question.cutoff = terms.cutoff
  db.questions.put(id, question)
  terms
}

// Ends the forecasting now, as when the weather has begun to arrive.
export mutation close(_: Staff, edit db: State, edit tx: Tx, id: Text) {
  var question = open_question(db, id, tx.now)
  question.cutoff = tx.now
  db.questions.put(id, question)
}

// Records what happened, or corrects the record. `seen` is how many records the lead had been
// shown, so that they don't overrule another lead unawares.
export mutation settle(
  _: Staff,
  edit db: State,
  edit tx: Tx,
  id: Text,
  seen: Seen<Int>,
  outcome: Outcome,
  observation: Observation,
) {
  var question = access.question(db, id)
  seen.check_unchanged(
    question.verdicts.size,
    "Another outcome has just been recorded. Check it, and try again.",
  )
  if question.verdicts.last() is some(last)
      and last.outcome == outcome
      and last.observation == observation {
    fail calls.invalid("That's already what the record says.")
  }

  // The weather may arrive before the cutoff.
  if question.is_open(tx.now) { question.cutoff = tx.now }
  question.verdicts.push(Verdict { outcome, observation, lead_id: tx.user_id, at: tx.now })
  db.questions.put(id, question)
}

fn open_question(db: State, id: Str, now: Moment) -> Question {
  question = access.question(db, id)
  if not question.is_open(now) {
    fail calls.invalid("This question has already closed, and can't be changed or reopened.")
  }

  question
}

// The upper limit catches a mistyped year.
fn check_cutoff(cutoff: Moment, now: Moment) {
  if cutoff <= now {
    fail calls.invalid("That time has already passed. Choose a later one.", field: "cutoff")
  }

  if cutoff > now + 24h * 366 {
    fail calls.invalid("Choose a cutoff within the next year.", field: "cutoff")
  }
}
