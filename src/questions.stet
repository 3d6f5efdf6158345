// What a shift lead does with a question.
import calls
import server/backend { Staff, Tx }
import ../share/terms { Wording }
import ./question { Question }
import ./state { State }

// Returns the new question's id.
export mutation ask(
  _: Staff,
  edit db: State,
  edit tx: Tx,
  wording: Wording,
  cutoff: Moment,
  is_blind: Bool,
) -> Text {
  check_cutoff(cutoff, tx.now)
  id = tx.new_id()
  question = Question { wording, asker_id: tx.user_id, asked_at: tx.now, cutoff, is_blind }
  db.questions.insert(id, question)
  id
}

// The upper limit catches a mistyped year.
fn check_cutoff(cutoff: Moment, now: Moment) {
  if cutoff <= now {
    fail calls.invalid("That time has already passed. Choose a later one.", field: "cutoff")
  }

  if cutoff > now + 24h * 366 {
    fail calls.invalid("Choose a cutoff within the next year.", field: "cutoff")
  }
}
