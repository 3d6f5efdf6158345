// An office that was saved before threads had a limit, and when more names were allowed. No call
// can make one now, so these tests build its rows, and then run the mutations and the rules on
// them.
import calls { Edit }
import server/backend { fake_user }
import ./account
import ./posts
import ./saved_office { act, office_with, revise_as, room_in, say_as, snow_question }
import ./state { State, UserName }

const saved_names: List<(Text, UserName)> = [
  ("mary_ann", "Mary Ann"),
  ("maryann", "Maryann"),
  ("blank", "\u{2800}"),
  ("turned", "\u{202e}oB"),
]

// Bo has written 2,500 posts about snow, and nobody has written about fog.
fn older_office() -> State {
  var db = office_with(authors: List.filled(2_500, "bo"), was_in_time: none)
  db.questions.insert("fog", snow_question)
  for (id, name) in saved_names { db.names.put(id, name) }
  db.names.put("bo", "Bo")
  db
}

fn rename(edit db: State, user_id: Str, name: UserName) {
  change = Edit.of(account.me(fake_user(user_id), db).name, name)
  act(edit db, user_id, (user, state, tx) => {
    _ = account.rename(user, edit state, edit tx, change)
  })
}

fn post(edit db: State, user_id: Str, id: Text) {
  act(edit db, user_id, (user, state, tx) => {
    _ = posts.add(user, edit state, edit tx, id, none, "Hello.")
  })
}

test "people whose names would now be refused work as before, even in a thread that's too long" {
  var db = older_office()
  for (id, name) in saved_names {
    say_as(edit db, id, 30)
    revise_as(edit db, id, 40, crediting: 2_500)
    post(edit db, id, "fog")
    expect post(edit db, id, "snow") fails e and "{e}".contains("This thread is full.")
    rename(edit db, id, name)
  }

  shown = room_in(db, reader_id: "bo")
  expect shown.posts.size == 2_500
  expect shown.posts[2_499].moves.map(it => (it.forecaster, Int(it.from), Int(it.to))).sorted()
    == saved_names.map(((_, name)) => (Text(name), 30, 40)).sorted()
}

test "someone who gives up a name that clashes can't go back to it" {
  var db = older_office()
  rename(edit db, "maryann", "Maryann K")
  expect rename(edit db, "maryann", "Maryann") fails e and "{e}".contains("already has that name")
}
