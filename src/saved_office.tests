// Builds an office's saved rows directly, for tests that need what no scene could make, or not
// quickly. Its question has the id "snow", and its people have ids such as "ann".
import calls { Seen }
import server/backend { Tx, User, fake_user }
import server/private_rows { Private }
import server/saved_state
import ../share/terms { Outcome, Percent, PostText }
import ./forecasts
import ./office { hour, snow }
import ./path { Path, Revision }
import ./question { Question, Verdict }
import ./room { Room }
import ./state { Post, State }

pub const snow_question = Question {
  wording: snow,
  asker_id: "lee",
  asked_at: hour(0),
  cutoff: hour(3),
  is_blind: false,
}

// An office with one question. Its thread has a post by each of `authors`, in that order.
pub fn office_with(
  question: Question = snow_question,
  authors: [Str] = [],
  paths: [Path] = [],
  was_in_time: Bool? = true,
) -> State {
  var db = State {}
  db.questions.insert("snow", question)
  for i, author_id in authors {
    put_post(edit db, i + 1, author_id, was_in_time: was_in_time)
  }

  for path in paths { put_path(edit db, path) }
  db
}

pub fn put_post(
  edit db: State,
  number: Int,
  author_id: Str,
  at: Moment = hour(0),
  was_in_time: Bool? = true,
  text: PostText = "Colder.",
  question_id: Str = "snow",
) {
  post = Post { number, author_id, text, reply_to: none, at, was_in_time }
  db.posts.put((question_id, number), Private(question_id, post))
}

pub fn put_path(edit db: State, path: Path, question_id: Str = "snow") {
  db.paths.put((question_id, path.forecaster_id), Private(question_id, path))
}

// Builds a path from a first number, and each revision's number and post. They're an hour apart.
pub fn path_of(forecaster_id: Str, first: Percent, steps: [(Percent, Int)]) -> Path {
  var path = Path { forecaster_id, first, began_at: hour(0) }
  for i, (percent, post_number) in steps {
    path.revisions.push(Revision { percent, post_number, at: hour(i + 1) })
  }

  path
}

// Adds Lee's record of the outcome.
pub fn add_verdict(
  edit db: State,
  outcome: Outcome,
  at: Moment,
  known_at: Moment? = none,
  question_id: Str = "snow",
) {
  verdict = Verdict { outcome, observation: "", lead_id: "lee", at, known_at }
  expect db.questions.update(question_id, it => it.verdicts.push(verdict))
}

// ## Calling the server's code on it

pub fn room_in(db: State, reader_id: Str = "ann", now: Moment = hour(1)) -> Room {
  room.get(fake_user(reader_id), now, db, "snow").room else panic("they may read it")
}

// Makes a call as that person, which has to keep the rules unless it's refused. There's no store
// to undo a refused call, so a test can see that it changed nothing.
pub fn act<E>(
  edit db: State,
  user_id: Str,
  now: Moment = hour(1),
  call: fn(User, edit State, edit Tx) fails E,
) {
  var before = copy db, tx = saved_state.fake_tx(user_id, now)
  call(fake_user(user_id), edit db, edit tx)
  saved_state.run_rules(before, db, edit tx)
  expect tx.broken_rule is none
}

pub fn say_as(edit db: State, user_id: Str, percent: Percent) {
  act(edit db, user_id, (user, state, tx) => {
    forecasts.begin(user, edit state, edit tx, "snow", Seen.of(snow), percent)
  })
}

pub fn revise_as(
  edit db: State,
  user_id: Str,
  percent: Percent,
  crediting: Int,
  now: Moment = hour(1),
) {
  mine = room_in(db, reader_id: user_id, now: now).forecasters.first_where(it => it.is_me)
  seen = Seen.of(mine?.revisions().size else 0)
  act(edit db, user_id, now: now, (user, state, tx) => {
    forecasts.revise(user, edit state, edit tx, "snow", seen, crediting, percent)
  })
}
