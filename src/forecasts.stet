// Giving a number, and changing it.
import calls
import server/backend { Tx, User }
import server/private_rows { Private }
import ../share/terms { Percent }
import ./access
import ./path { Path }
import ./state { State }

// Gives a first number, which is the only one that credits no post.
export mutation begin(_: User, edit db: State, edit tx: Tx, question_id: Text, percent: Percent) {
  check_open(db, question_id, tx.now)
  if db.paths.has((question_id, tx.user_id)) {
    fail calls.invalid("You've already given a number. To change it, name the post that moved you.")
  }

  path = Path { forecaster_id: tx.user_id, first: percent, began_at: tx.now }
  db.paths.insert((question_id, tx.user_id), Private(question_id, path))
}

fn check_open(db: State, question_id: Str, now: Moment) {
  if not access.question(db, question_id).is_open(now) {
    fail calls.invalid("The cutoff has passed, so the numbers are final.")
  }
}
