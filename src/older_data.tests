// What was saved under earlier rules. No call can make such data now, so these tests build its
// rows, and then run the mutations and the rules on them.
import calls { Edit }
import server/backend { fake_user }
import ../share/terms { Percent }
import ./account
import ./office { hour, ranking_of }
import ./posts
import ./question { Question }
import ./room
import ./saved_office {
  act, add_verdict, office_with, path_of, revise_as, room_in, say_as, snow_question,
}
import ./state { State, UserName }

// ## Names that would be refused now, and a thread that had no limit

const saved_names: List<(Text, UserName)> = [
  ("mary_ann", "Mary Ann"),
  ("maryann", "Maryann"),
  ("blank", "\u{2800}"),
  ("turned", "\u{202e}oB"),
]

// Bo has written 2,500 posts about snow, and nobody has written about fog.
fn older_office() -> State {
  var db = office_with(authors: List.filled(2_500, "bo"), was_in_time: none)
  db.questions.insert("fog", snow_question)
  for (id, name) in saved_names { db.names.put(id, name) }
  db.names.put("bo", "Bo")
  db
}

fn rename(edit db: State, user_id: Str, name: UserName) {
  change = Edit.of(account.me(fake_user(user_id), db).name, name)
  act(edit db, user_id, (user, state, tx) => {
    _ = account.rename(user, edit state, edit tx, change)
  })
}

fn post(edit db: State, user_id: Str, id: Text) {
  act(edit db, user_id, (user, state, tx) => {
    _ = posts.add(user, edit state, edit tx, id, none, "Hello.")
  })
}

test "people whose names would now be refused work as before, even in a thread that's too long" {
  var db = older_office()
  for (id, name) in saved_names {
    say_as(edit db, id, 30)
    revise_as(edit db, id, 40, crediting: 2_500)
    post(edit db, id, "fog")
    expect post(edit db, id, "snow") fails e and "{e}".contains("This thread is full.")
    rename(edit db, id, name)
  }

  shown = room_in(db, reader_id: "bo")
  expect shown.posts.size == 2_500
  expect shown.posts[2_499].moves.map(it => (it.forecaster, Int(it.from), Int(it.to))).sorted()
    == saved_names.map(((_, name)) => (Text(name), 30, 40)).sorted()
}

test "someone who gives up a name that clashes can't go back to it" {
  var db = older_office()
  rename(edit db, "maryann", "Maryann K")
  expect rename(edit db, "maryann", "Maryann") fails e and "{e}".contains("already has that name")
}

// ## A lead who could post on their own blind question without a number

test "a lead's saved post doesn't let them into a blind start, and can still be credited" {
  var db = office_with(
    question: Question { ..snow_question, is_blind: true },
    authors: ["lee"],
    was_in_time: none,
  )
  say_as(edit db, "ann", 30)
  revise_as(edit db, "ann", 55, crediting: 1)
  expect room_in(db).posts.map(it => (it.text, it.moves.size)) == [("Colder.", 1)]
  expect room.get(fake_user("lee"), hour(1), db, "snow").room is none
}

// ## Revisions that were saved with no limit

// Her saved revisions are an hour apart, and all of them come before this.
const later = hour(500)

// An open question with two posts by Bo, on which Ann has saved these numbers.
fn after_swings(first: Percent, steps: [(Percent, Int)]) -> State {
  office_with(
    question: Question { ..snow_question, cutoff: hour(999) },
    authors: ["bo", "bo"],
    paths: [path_of("ann", first, steps)],
    was_in_time: none,
  )
}

// Returns whether Ann's revision is accepted. One that's refused has to change nothing.
fn can_revise(edit db: State, percent: Percent, crediting: Int) -> Bool {
  before = room_in(db, now: later)
  revise_as(edit db, "ann", percent, crediting: crediting, now: later) catch _ {
    expect room_in(db, now: later) == before
    return false
  }

  true
}

test "a total that's already past the limit keeps its points, and can only come back" {
  var db = after_swings(50, List.filled_by(10, i => if i % 2 == 0 {
    (Percent(0), 2)
  } else {
    (Percent(100), 1)
  }))

  expect not can_revise(edit db, 90, crediting: 2)
  expect can_revise(edit db, 90, crediting: 1)
  expect not can_revise(edit db, 100, crediting: 1)

  add_verdict(edit db, :yes, later)
  shown = room_in(db, now: later)
  expect ranking_of(shown) == [(1, 490), (2, -450)] and shown.forecasters[0].net == 40
}

// A number and a post. Numbers near the ends and the middle often bring a total to 100 or 101.
type Step = (Level, PostNumber)
type PostNumber = Int where 1 <= it <= 2

table Level | percent: Percent {
  zero      | 0
  one       | 1
  half      | 50
  nearly    | 99
  sure      | 100
}

test "whatever was saved before, a move is refused just if its post would end up too far out" (
  first: Percent,
  saved: List<Step>,
  tried: List<Step>,
) {
  var db = after_swings(first, saved.map(((level, number)) => (level.percent, number)))
  for (level, number) in tried {
    shown = room_in(db, now: later)
    change = level.percent - shown.forecasters[0].last
    had = shown.posts[number - 1].moves.sum(it => it.to - it.from)
    is_fair = change != 0 and min(-100, had) <= had + change <= max(100, had)
    expect can_revise(edit db, level.percent, crediting: number) == is_fair
  }
}
