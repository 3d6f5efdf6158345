// Giving a number, and changing it.
import calls { Seen }
import server/backend { Tx, User }
import server/private_rows { Private }
import ../share/halves
import ../share/terms { Percent, Wording }
import ./access
import ./path { Path, Revision }
import ./question { Question }
import ./credit
import ./rows
import ./state { Post, State }

// The most that one forecaster can credit to one post, up or down.
const max_total = 100

// Gives a first number, which is the only one that credits no post. `seen` is the wording that it
// answers, which a lead can change until the first number is in.
export mutation begin(
  _: User,
  edit db: State,
  edit tx: Tx,
  question_id: Text,
  seen: Seen<Wording>,
  percent: Percent,
) {
  // The rules would all hold if every number were refused, so this says just when one is accepted.
  claim succeeds
    == (rows.is_open(old db, question_id, tx.now)
      and (old db).questions.row(question_id)?.wording == seen.value
      and (old db).paths.row((question_id, tx.user_id)) is none)
  claim if succeeds { rows.path(db, question_id, tx.user_id)?.first == percent }

  // Whoever gives it, a first number on a blind question comes from someone who can't read it yet.
  claim if succeeds and (old db).questions.row(question_id)?.is_blind == true {
    access.is_hidden(old db, tx.user_id, tx.now, question_id)
  }

  claim db.paths.differs_only_at(old db.paths, (question_id, tx.user_id))

  question = open_question(db, question_id, tx.now)
  seen.check_unchanged(
    question.wording,
    "The question has just been reworded. Read it, and try again.",
  )
  if db.paths.has((question_id, tx.user_id)) {
    fail calls.invalid("You've already given a number. To change it, name the post that moved you.")
  }

  path = Path { forecaster_id: tx.user_id, first: percent, began_at: tx.now }
  db.paths.insert((question_id, tx.user_id), Private(question_id, path))
}

// `seen` is how many revisions the forecaster had made when they decided. If they've since made
// another, as on their phone, this post would be credited with a move that they didn't mean. A
// second post shares the move with the first.
export mutation revise(
  _: User,
  edit db: State,
  edit tx: Tx,
  question_id: Text,
  seen: Seen<Int>,
  post_number: Int,
  percent: Percent,
  second_post_number: Int? = none,
) {
  claim succeeds
    == (rows.is_open(old db, question_id, tx.now)
      and rows.path(old db, question_id, tx.user_id) is some(earlier)
      and earlier.revisions.size == seen.value
      and may_name(old db, question_id, tx.user_id, post_number)
      and if second_post_number is some(second) {
        middle = credit.halfway(credit.last_number(earlier), percent)
        second != post_number
          and may_name(old db, question_id, tx.user_id, second)
          and is_fair_move(earlier, post_number, credit.last_number(earlier), middle)
          and is_fair_move(earlier, second, middle, percent)
      } else {
        is_fair_move(earlier, post_number, credit.last_number(earlier), percent)
      })

  // The credit goes to the posts that they named, and a shared move is saved whole or not at all.
  claim if succeeds {
    rows.path(db, question_id, tx.user_id)?.revisions.last()
      == Revision { percent, post_number, second_post_number, at: tx.now }
  }

  claim if fails { identical(db.paths, old db.paths) }

  // Their earlier numbers stay as they were.
  claim if succeeds {
    rows.path(old db, question_id, tx.user_id) is some(earlier)
      and rows.path(db, question_id, tx.user_id) is some(later)
      and (later.first, later.began_at) == (earlier.first, earlier.began_at)
      and later.revisions
        == earlier.revisions + [Revision { percent, post_number, second_post_number, at: tx.now }]
  }

  // Whatever the weather does, one person can't make or cost any post more than 100 points, or add
  // to more than that.
  claim if rows.path(old db, question_id, tx.user_id) is some(earlier)
      and rows.path(db, question_id, tx.user_id) is some(later) {
    every number: Int {
      every truth in [0, 100] {
        had = credit.given(earlier, number, truth)
        min(-100, had) <= credit.given(later, number, truth) <= max(100, had)
      }
    }
  }

  claim db.paths.differs_only_at(old db.paths, (question_id, tx.user_id))

  question = open_question(db, question_id, tx.now)
  viewer = access.writer_for(db, tx, question_id) else fail no_number_yet()
  var path = viewer.own_path(db) else fail no_number_yet()
  seen.check_unchanged(
    path.revisions.size,
    "You've changed your number since. Check it, and try again.",
  )
  check_post(viewer.post(db, post_number), question, tx.user_id)
  if percent == path.last() {
    fail calls.invalid("You're already at {percent}%. Enter your new number.", field: "percent")
  }

  if second_post_number is some(second) {
    check_post(viewer.post(db, second), question, tx.user_id)
    check_halves(path, post_number, second, percent)
  } else {
    check_total(path, post_number, percent - path.last(), "That post")
  }

  spec so_far = path
  revision = Revision { percent, post_number, second_post_number, at: tx.now }
  path.revisions.push(revision)
  proof credit.revision_adds_its_moves(so_far, path, revision)
  db.paths.put((question_id, tx.user_id), Private(question_id, path))
}

fn open_question(db: State, id: Str, now: Moment) -> Question {
  question = access.question(db, id)
  if not question.is_open(now) {
    fail calls.invalid("The cutoff has passed, so the numbers are final.")
  }

  question
}

fn check_post(post: Post, question: Question, user_id: Str) {
  if not access.may_credit(user_id, post) {
    fail calls.forbidden("You can't credit your own post. Name a colleague's.")
  }

  // An open question only has such a post if the server's clock has been set back.
  if post.is_late(question) {
    fail calls.invalid("That post was written after the cutoff, so it can't earn credit.")
  }
}

fn check_halves(path: Path, first: Int, second: Int, percent: Percent) {
  if first == second {
    fail calls.invalid("You've named one post twice. Choose another, or leave the second empty.")
  }

  if not halves.can_be_shared(path.last(), percent) {
    fail calls.invalid("Two posts can't share a single point. Name just one, or move further.")
  }

  middle = halves.halfway(path.last(), percent)
  check_total(path, first, middle - path.last(), "Post #{first}")
  check_total(path, second, percent - middle, "Post #{second}")
}

// A total that's already past the limit may still come back. `name` is what a refusal calls the
// post.
fn check_total(path: Path, post_number: Int, change: Int, name: Str) {
  total = path.total_for(post_number) + change
  if (change > 0 and total > max_total) or (change < 0 and total < -max_total) {
    direction = if change > 0 { "up" } else { "down" }
    fail calls.invalid(
      "{name} would then have moved you {direction} {total.abs()} points in all. The most for one post is {max_total} either way."
    )
  }
}

fn no_number_yet() -> calls.CallError { calls.invalid("Give a first number before you revise it.") }

// It's a colleague's post in that thread, and it isn't late.
spec fn may_name(db: State, question_id: Str, user_id: Str, post_number: Int) -> Bool {
  rows.post(db, question_id, post_number) is some(named)
    and named.author_id != user_id
    and db.questions.row(question_id) is some(asked)
    and not credit.is_late(named, asked)
}

// A move has to go somewhere, and only the limit that it heads toward applies.
spec fn is_fair_move(earlier: Path, post_number: Int, from: Int, to: Int) -> Bool {
  total = credit.given(earlier, post_number, 100) + to - from
  (to > from and total <= 100) or (to < from and total >= -100)
}
