// An office that was saved before threads had a limit, and when more names were allowed. No call
// can make one now, so these tests build its rows, and then run the mutations and the rules on
// them.
import calls { Edit, Seen }
import server/backend { Tx, User, fake_user }
import server/private_rows { Private }
import server/saved_state
import ./account
import ./forecasts
import ./office { hour, snow }
import ./posts
import ./question { Question }
import ./room
import ./state { Post, State, UserName }

const saved_names: List<(Text, UserName)> = [
  ("mary_ann", "Mary Ann"),
  ("maryann", "Maryann"),
  ("blank", "\u{2800}"),
  ("turned", "\u{202e}oB"),
]

// Bo has written 2,500 posts about snow, and nobody has written about fog.
fn older_office() -> State {
  var db = State {}
  for (id, name) in saved_names { db.names.put(id, name) }
  db.names.put("bo", "Bo")
  for id in ["snow", "fog"] {
    db.questions.insert(id, Question {
      wording: snow,
      asker_id: "lee",
      asked_at: hour(0),
      cutoff: hour(3),
      is_blind: false,
    })
  }

  for number in 1..=2_500 {
    post = Post { number, author_id: "bo", text: "Colder.", reply_to: none, at: hour(0) }
    db.posts.insert(("snow", number), Private("snow", post))
  }

  db
}

// Makes a call as that person, which has to keep the rules unless it's refused.
fn act<E>(edit db: State, user_id: Str, call: fn(User, edit State, edit Tx) fails E) {
  var after = copy db, tx = saved_state.fake_tx(user_id, hour(1))
  call(fake_user(user_id), edit after, edit tx)
  saved_state.run_rules(db, after, edit tx)
  expect tx.broken_rule is none
  db = after
}

fn rename(edit db: State, user_id: Str, name: UserName) {
  change = Edit.of(account.me(fake_user(user_id), db).name, name)
  act(edit db, user_id, (user, state, tx) => {
    _ = account.rename(user, edit state, edit tx, change)
  })
}

fn post(edit db: State, user_id: Str, id: Text) {
  act(edit db, user_id, (user, state, tx) => {
    _ = posts.add(user, edit state, edit tx, id, none, "Hello.")
  })
}

test "people whose names would now be refused work as before, even in a thread that's too long" {
  var db = older_office()
  for (id, name) in saved_names {
    act(
      edit db,
      id,
      (user, state, tx) => forecasts.begin(user, edit state, edit tx, "snow", Seen.of(snow), 30),
    )
    act(
      edit db,
      id,
      (user, state, tx) => forecasts.revise(
        user,
        edit state,
        edit tx,
        "snow",
        Seen.of(0),
        2_500,
        40,
      ),
    )
    post(edit db, id, "fog")
    expect post(edit db, id, "snow") fails e and "{e}".contains("This thread is full.")
    rename(edit db, id, name)
  }

  shown = room.get(fake_user("bo"), hour(2), db, "snow").room else panic("it isn't blind")
  expect shown.posts.size == 2_500
  expect shown.posts[2_499].moves.map(it => (it.forecaster, Int(it.from), Int(it.to))).sorted()
    == saved_names.map(((_, name)) => (Text(name), 30, 40)).sorted()
}

test "someone who gives up a name that clashes can't go back to it" {
  var db = older_office()
  rename(edit db, "maryann", "Maryann K")
  expect rename(edit db, "maryann", "Maryann") fails e and "{e}".contains("already has that name")
}
