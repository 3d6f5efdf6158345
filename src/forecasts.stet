// Giving a number, and changing it.
import calls { Seen }
import server/backend { Tx, User }
import server/private_rows { Private }
import ../share/terms { Percent, Wording }
import ./access
import ./path { Path, Revision }
import ./question { Question }
import ./credit
import ./rows
import ./state { State }

// The most that one forecaster can credit to one post, up or down.
const max_total = 100

// Gives a first number, which is the only one that credits no post. `seen` is the wording that it
// answers, which a lead can change until the first number is in.
export mutation begin(
  _: User,
  edit db: State,
  edit tx: Tx,
  question_id: Text,
  seen: Seen<Wording>,
  percent: Percent,
) {
  // The rules would all hold if every number were refused, so this says just when one is accepted.
  claim succeeds
    == (rows.is_open(old db, question_id, tx.now)
      and (old db).questions.row(question_id)?.wording == seen.value
      and (old db).paths.row((question_id, tx.user_id)) is none)
  claim if succeeds { rows.path(db, question_id, tx.user_id)?.first == percent }

  // Whoever gives it, a first number on a blind question comes from someone who can't read it yet.
  claim if succeeds and (old db).questions.row(question_id)?.is_blind == true {
    access.is_hidden(old db, tx.user_id, tx.now, question_id)
  }

  claim db.paths.differs_only_at(old db.paths, (question_id, tx.user_id))

  question = open_question(db, question_id, tx.now)
  seen.check_unchanged(
    question.wording,
    "The question has just been reworded. Read it, and try again.",
  )
  if db.paths.has((question_id, tx.user_id)) {
    fail calls.invalid("You've already given a number. To change it, name the post that moved you.")
  }

  path = Path { forecaster_id: tx.user_id, first: percent, began_at: tx.now }
  db.paths.insert((question_id, tx.user_id), Private(question_id, path))
}

// `seen` is how many revisions the forecaster had made when they decided. If they've since made
// another, as on their phone, this post would be credited with a move that they didn't mean.
export mutation revise(
  _: User,
  edit db: State,
  edit tx: Tx,
  question_id: Text,
  seen: Seen<Int>,
  post_number: Int,
  percent: Percent,
) {
  claim succeeds
    == (rows.is_open(old db, question_id, tx.now)
      and rows.path(old db, question_id, tx.user_id) is some(earlier)
      and earlier.revisions.size == seen.value
      and credit.last_number(earlier) != percent
      and rows.post(old db, question_id, post_number) is some(named)
      and named.author_id != tx.user_id
      and (old db).questions.row(question_id) is some(asked)
      and not credit.is_late(named, asked)
      and is_within_limit(earlier, post_number, percent))

  // The credit goes to the post that they named.
  claim if succeeds {
    rows.path(db, question_id, tx.user_id)?.revisions.last()
      == Revision { percent, post_number, at: tx.now }
  }

  // Whatever the weather does, one person can't make or cost any post more than 100 points, or add
  // to more than that.
  claim if rows.path(old db, question_id, tx.user_id) is some(earlier)
      and rows.path(db, question_id, tx.user_id) is some(later) {
    every number: Int {
      every truth in [0, 100] {
        had = credit.given(earlier, number, truth)
        min(-100, had) <= credit.given(later, number, truth) <= max(100, had)
      }
    }
  }

  claim db.paths.differs_only_at(old db.paths, (question_id, tx.user_id))

  question = open_question(db, question_id, tx.now)
  viewer = access.writer_for(db, tx, question_id) else fail no_number_yet()
  var path = viewer.own_path(db) else fail no_number_yet()
  seen.check_unchanged(
    path.revisions.size,
    "You've changed your number since. Check it, and try again.",
  )
  post = viewer.post(db, post_number)
  if not access.may_credit(tx.user_id, post) {
    fail calls.forbidden("You can't credit your own post. Name a colleague's.")
  }

  // An open question only has such a post if the server's clock has been set back.
  if post.is_late(question) {
    fail calls.invalid("That post was written after the cutoff, so it can't earn credit.")
  }

  if percent == path.last() {
    fail calls.invalid("You're already at {percent}%. Enter your new number.", field: "percent")
  }

  check_total(path, post_number, percent)
  spec so_far = path
  revision = Revision { percent, post_number, at: tx.now }
  path.revisions.push(revision)
  proof credit.revision_adds_its_move(so_far, path, revision)
  db.paths.put((question_id, tx.user_id), Private(question_id, path))
}

fn open_question(db: State, id: Str, now: Moment) -> Question {
  question = access.question(db, id)
  if not question.is_open(now) {
    fail calls.invalid("The cutoff has passed, so the numbers are final.")
  }

  question
}

// A total that's already past the limit may still come back.
fn check_total(path: Path, post_number: Int, percent: Percent) {
  change = percent - path.last()
  total = path.total_for(post_number) + change
  if (change > 0 and total > max_total) or (change < 0 and total < -max_total) {
    direction = if change > 0 { "up" } else { "down" }
    fail calls.invalid(
      "That post would then have moved you {direction} {total.abs()} points in all. The most for one post is {max_total} either way."
    )
  }
}

fn no_number_yet() -> calls.CallError { calls.invalid("Give a first number before you revise it.") }

// Only the limit that the move heads toward applies.
spec fn is_within_limit(earlier: Path, post_number: Int, percent: Int) -> Bool {
  change = percent - credit.last_number(earlier)
  total = credit.given(earlier, post_number, 100) + change
  if change > 0 { total <= 100 } else { total >= -100 }
}
