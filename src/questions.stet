// What a shift lead does with a question.
import calls { Edit, Seen }
import server/backend { Staff, Tx }
import ../share/terms { Observation, Outcome, Wording }
import ./access
import ./question { Question, Verdict }
import ./rows
import ./state { State }

// Returns the new question's id.
export mutation ask(
  _: Staff,
  edit db: State,
  edit tx: Tx,
  wording: Wording,
  cutoff: Moment,
  is_blind: Bool,
) -> Text {
  claim succeeds == is_within_a_year(cutoff, tx.now)
  claim if succeeds {
    db.questions.row(result) is some(saved)
      and saved.wording == wording
      and saved.cutoff == cutoff
      and saved.is_blind == is_blind
  }

  check_cutoff(cutoff, tx.now)
  id = tx.new_id()
  question = Question { wording, asker_id: tx.user_id, asked_at: tx.now, cutoff, is_blind }
  db.questions.insert(id, question)
  id
}

// What a lead can change while a question is open.
pub data Terms { wording: Wording, cutoff: Moment }

export mutation amend(
  _: Staff,
  edit db: State,
  edit tx: Tx,
  id: Text,
  change: Edit<Terms>,
) -> Terms {
  claim if (old db).questions.row(id) is some(asked)
      and change.over(Terms { wording: asked.wording, cutoff: asked.cutoff }) returns wanted {
    succeeds
        == (rows.is_open(old db, id, tx.now)
          and is_within_a_year(wanted.cutoff, tx.now)
          and (wanted.wording == asked.wording or (old db).paths.count_in(:under(id)) == 0))
      and (fails or result == wanted)
  }

  claim if succeeds {
    db.questions.row(id) is some(saved)
      and result == Terms { wording: saved.wording, cutoff: saved.cutoff }
  }

  claim db.questions.differs_only_at(old db.questions, id)

  var question = open_question(db, id, tx.now)
  terms = change.over(Terms { wording: question.wording, cutoff: question.cutoff })
  if terms.wording != question.wording and access.headcount(db, id) > 0 {
    fail calls.invalid("Someone has given a number for this wording, so it can't change now.")
  }

  check_cutoff(terms.cutoff, tx.now)
  question.wording = terms.wording
  question.cutoff = terms.cutoff
  db.questions.put(id, question)
  terms
}

// Ends the forecasting now, as when the weather has begun to arrive.
export mutation close(_: Staff, edit db: State, edit tx: Tx, id: Text) {
  claim succeeds == rows.is_open(old db, id, tx.now)
  claim if succeeds { db.questions.row(id)?.cutoff == tx.now }
  claim db.questions.differs_only_at(old db.questions, id)
  claim if succeeds { is_closed_for_good(db, id) }

  var question = open_question(db, id, tx.now)
  question.cutoff = tx.now
  question.is_closed_by_lead = true
  db.questions.put(id, question)
}

// Records what happened, or corrects the record. `seen` is how many records the lead had been
// shown, so that they don't overrule another lead unawares. `known_at` is a time even if the lead
// picked a post, so that no refusal depends on a thread that they may not read.
export mutation settle(
  _: Staff,
  edit db: State,
  edit tx: Tx,
  id: Text,
  seen: Seen<Int>,
  outcome: Outcome,
  observation: Observation,
  known_at: Moment? = none,
) {
  claim succeeds
    == ((old db).questions.row(id) is some(asked)
      and asked.verdicts.size == seen.value
      and (if known_at is some(time) {
        outcome != :called_off and asked.asked_at <= time <= tx.now
      })
      and not (asked.verdicts.last() is some(last)
        and last.outcome == outcome
        and last.observation == observation
        and last.known_at == known_at))
  claim if succeeds {
    db.questions.row(id)?.verdicts.last() is some(newest)
      and newest.outcome == outcome
      and newest.observation == observation
      and newest.known_at == known_at
  }

  // So a wrong time does no lasting harm.
  claim identical(db.paths, old db.paths) and identical(db.posts, old db.posts)

  // A correction leaves the question in its period of the standings.
  claim if (old db).questions.row(id)?.verdicts.first() is some(first) {
    db.questions.row(id)?.verdicts.first() == first
  }

  claim db.questions.differs_only_at(old db.questions, id)
  claim if succeeds { is_closed_for_good(db, id) }

  // So the screen says when the forecasting really ended.
  claim if succeeds and rows.is_open(old db, id, tx.now) { db.questions.row(id)?.cutoff == tx.now }

  var question = access.question(db, id)
  seen.check_unchanged(
    question.verdicts.size,
    "Another outcome has just been recorded. Check it, and try again.",
  )
  if known_at is some(time) { check_known_at(time, outcome, question, tx.now) }
  if question.verdicts.last() is some(last)
      and last.outcome == outcome
      and last.observation == observation
      and last.known_at == known_at {
    fail calls.invalid("That's already what the record says.")
  }

  // The weather may arrive before the cutoff.
  if question.is_open(tx.now) { question.cutoff = tx.now }
  question.verdicts.push(Verdict {
    outcome,
    observation,
    lead_id: tx.user_id,
    at: tx.now,
    known_at,
  })

  db.questions.put(id, question)
}

fn open_question(db: State, id: Str, now: Moment) -> Question {
  question = access.question(db, id)
  if not question.is_open(now) {
    fail calls.invalid("This question has already closed, and can't be changed or reopened.")
  }

  question
}

// The upper limit catches a mistyped year.
fn check_cutoff(cutoff: Moment, now: Moment) {
  if cutoff <= now {
    fail calls.invalid("That time has already passed. Choose a later one.", field: "cutoff")
  }

  if cutoff > now + 24h * 366 {
    fail calls.invalid("Choose a cutoff within the next year.", field: "cutoff")
  }
}

fn check_known_at(time: Moment, outcome: Outcome, question: Question, now: Moment) {
  if outcome is :called_off {
    fail calls.invalid(
      "A question that's called off has no answer. Clear the time.",
      field: "known_at",
    )
  }

  if time < question.asked_at {
    fail calls.invalid(
      "That's before the question was posed. Choose a later time.",
      field: "known_at",
    )
  }

  if time > now {
    fail calls.invalid("That's in the future. Choose an earlier time.", field: "known_at")
  }
}

// It takes no number and no edit, whatever the clock may say later.
spec fn is_closed_for_good(db: State, id: Str) -> Bool {
  every time: Moment { not rows.is_open(db, id, time) }
}

spec fn is_within_a_year(cutoff: Moment, now: Moment) -> Bool { now < cutoff <= now + 24h * 366 }
