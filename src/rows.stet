// The saved rows, as claims read them. Nothing here is built, so no query can use it to look inside
// a private row.
import time
import server/private_rows
import ./path { Path }
import ./state { Post, State }

pub spec fn path(db: State, question_id: Str, forecaster_id: Str) -> Path? {
  db.paths.row((question_id, forecaster_id))?.read(private_rows.read_as(question_id))
}

pub spec fn post(db: State, question_id: Str, number: Int) -> Post? {
  db.posts.row((question_id, number))?.read(private_rows.read_as(question_id))
}

pub spec fn post_count_by(db: State, question_id: Str, author_id: Str) -> Int {
  db.posts.keys_in(:under(question_id))
    .count(key => post(db, question_id, key.1)?.author_id == author_id)
}

// How many changes they've saved since midnight UTC.
pub spec fn changes_today(db: State, user_id: Str, now: Moment) -> Int {
  if db.usage.row(user_id) is some(last) and last.day == time.date(now) { last.count } else { 0 }
}

pub spec fn is_open(db: State, question_id: Str, now: Moment) -> Bool {
  db.questions.row(question_id) is some(asked)
    and now < asked.cutoff
    and not asked.is_closed_by_lead
    and asked.verdicts.is_empty()
}
