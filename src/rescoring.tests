// Compares an office that has recorded a time with one in which no hindsight number was ever given.
// The numbers are saved directly, so that their times can tie or run backward.
import server/backend { fake_user }
import ../share/terms { Outcome, Percent }
import ./board { SettledQuestion }
import ./office { hour }
import ./path { Path, Revision }
import ./question { Question }
import ./ranking { RankedPost }
import ./saved_office { add_verdict, office_with, put_path, room_in, snow_question }
import ./standings { Standings }
import ./state { State, UserName }

type Person = ann | bo | cy
type Hour = Int where 0 <= it <= 5
type PostNumber = Int where 1 <= it <= 3

data Number {
  who: Person,
  percent: Percent,
  post_number: PostNumber,
  second: PostNumber?,
  hour: Hour,
}

// Each of the three has written a post, and they gave these numbers in this order.
fn office_after(numbers: [Number]) -> State {
  var db = office_with(question: Question { ..snow_question, cutoff: hour(6) }, authors: [
    "ann", "bo", "cy",
  ])
  for who in Person.all {
    db.names.put(who.name, UserName.of(who.name) else panic("it's a name"))
    own = numbers.filter(it => it.who == who)
    first = own.first() else continue
    put_path(edit db, Path {
      forecaster_id: who.name,
      first: first.percent,
      began_at: hour(first.hour),
      revisions: own[1..].map(it => Revision {
        percent: it.percent,
        post_number: it.post_number,
        second_post_number: it.second.map(number => Int(number)),
        at: hour(it.hour),
      }),
    })
  }

  db
}

// When the outcome is recorded and the scores are read.
const now = hour(9)

// Every score that Ann is sent.
fn scores_in(db: State) -> (List<RankedPost>, Int?, Int?, Standings, List<SettledQuestion>) {
  (ann, shown) = (fake_user("ann"), room_in(db, now: now))
  table = standings.get(ann, now, db, :all_time)
  (shown.ranking, shown.median, shown.first_median, table, board.archive(ann, now, db))
}

test "the scores are as if no hindsight number had been given, and clearing the time undoes that" (
  numbers: List<Number>,
  known: Hour,
  did_happen: Bool,
) {
  var in_time = List<Number>(), have_seen = List<Person>()
  for number in numbers {
    if number.hour >= known { have_seen.push(number.who) }
    if not have_seen.has(number.who) { in_time.push(number) }
  }

  outcome = if did_happen { Outcome.yes } else { Outcome.no }
  var timed = office_after(numbers), untimed = office_after(numbers), unsaid = office_after(in_time)
  add_verdict(edit timed, outcome, now, known_at: hour(known))
  add_verdict(edit untimed, outcome, now)
  add_verdict(edit unsaid, outcome, now)
  expect scores_in(timed) == scores_in(unsaid)

  add_verdict(edit timed, outcome, now)
  expect scores_in(timed) == scores_in(untimed)
    and room_in(timed, now: now) == room_in(untimed, now: now)
}

// Every figure that Ann is sent which stands for someone's number, or is worked out from those.
fn numbers_in(db: State) -> List<Text> {
  (ann, shown) = (fake_user("ann"), room_in(db, now: now))
  (front, table) = (board.get(ann, now, db), standings.get(ann, now, db, :all_time))
  scored = table.people.filter(it => it.question_count > 0).sorted_by(it => it.id[..])
  percents = [shown.median, shown.first_median]
    + shown.forecasters.flat_map(it => [some(Int(it.last)), it.last_counted.map(last => Int(last))])
    + shown.posts.map(it => it.author_percent.map(percent => Int(percent)))
    + front.unsettled.flat_map(it => [it.glimpse?.median, it.glimpse?.mine.map(mine => Int(mine))])
    + front.settled.flat_map(it => [it.median, it.mine.map(mine => Int(mine))])
  percents.map(it => "{it else -1}") + scored.map(it => "{it.gained} {it.last_brier else -1.0}")
}

test "naming a second post changes no median, Brier score, badge or number on the board" (
  numbers: List<Number>,
  known: Hour,
  outcome: Outcome?,
) {
  var shared = office_after(numbers)
  var unshared = office_after(numbers.map(it => Number { ..it, second: none }))
  if outcome is some(recorded) {
    add_verdict(edit shared, recorded, now, known_at: hour(known))
    add_verdict(edit unshared, recorded, now, known_at: hour(known))
  }

  expect numbers_in(shared) == numbers_in(unshared)
}
