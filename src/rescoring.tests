// Compares an office that has recorded a time with one in which no hindsight number was ever given.
// The numbers are saved directly, so that their times can tie or run backward.
import server/backend { fake_user }
import server/private_rows { Private }
import ../share/terms { Outcome, Percent }
import ./board { SettledQuestion }
import ./office { hour, snow }
import ./path { Path, Revision }
import ./question { Question, Verdict }
import ./ranking { RankedPost }
import ./room { Room }
import ./standings { Standings }
import ./state { Post, State, UserName }

type Person = ann | bo | cy
type Hour = Int where 0 <= it <= 5
type PostNumber = Int where 1 <= it <= 3

data Number {
  who: Person,
  percent: Percent,
  post_number: PostNumber,
  second: PostNumber?,
  hour: Hour,
}

// Each of the three has written a post, and they gave these numbers in this order.
fn office_with(numbers: [Number]) -> State {
  var db = State {}
  db.questions.insert("snow", Question {
    wording: snow,
    asker_id: "lee",
    asked_at: hour(0),
    cutoff: hour(6),
    is_blind: false,
  })

  for i, who in Person.all {
    db.names.put(who.name, UserName.of(who.name) else panic("it's a name"))
    post = Post { number: i + 1, author_id: who.name, text: "So.", reply_to: none, at: hour(0) }
    db.posts.insert(("snow", i + 1), Private("snow", post))

    own = numbers.filter(it => it.who == who)
    first = own.first() else continue
    path = Path {
      forecaster_id: who.name,
      first: first.percent,
      began_at: hour(first.hour),
      revisions: own[1..].map(it => Revision {
        percent: it.percent,
        post_number: it.post_number,
        second_post_number: it.second.map(number => Int(number)),
        at: hour(it.hour),
      }),
    }

    db.paths.insert(("snow", who.name), Private("snow", path))
  }

  db
}

fn record(edit db: State, outcome: Outcome, known_at: Moment?) {
  verdict = Verdict { outcome, observation: "", lead_id: "lee", at: hour(9), known_at }
  expect db.questions.update("snow", it => it.verdicts.push(verdict))
}

fn room_in(db: State) -> Room {
  room.get(fake_user("ann"), hour(9), db, "snow").room else panic("it's settled")
}

// Every score that Ann is sent.
fn scores_in(db: State) -> (List<RankedPost>, Int?, Int?, Standings, List<SettledQuestion>) {
  (ann, shown) = (fake_user("ann"), room_in(db))
  table = standings.get(ann, hour(9), db, :all_time)
  (shown.ranking, shown.median, shown.first_median, table, board.archive(ann, hour(9), db))
}

test "the scores are as if no hindsight number had been given, and clearing the time undoes that" (
  numbers: List<Number>,
  known: Hour,
  did_happen: Bool,
) {
  var in_time = List<Number>(), have_seen = List<Person>()
  for number in numbers {
    if number.hour >= known { have_seen.push(number.who) }
    if not have_seen.has(number.who) { in_time.push(number) }
  }

  outcome = if did_happen { Outcome.yes } else { Outcome.no }
  var timed = office_with(numbers), untimed = office_with(numbers), unsaid = office_with(in_time)
  record(edit timed, outcome, hour(known))
  record(edit untimed, outcome, none)
  record(edit unsaid, outcome, none)
  expect scores_in(timed) == scores_in(unsaid)

  record(edit timed, outcome, none)
  expect scores_in(timed) == scores_in(untimed) and room_in(timed) == room_in(untimed)
}

// Every figure that Ann is sent which stands for someone's number, or is worked out from those.
fn numbers_in(db: State) -> List<Text> {
  (ann, shown) = (fake_user("ann"), room_in(db))
  (front, table) = (board.get(ann, hour(9), db), standings.get(ann, hour(9), db, :all_time))
  scored = table.people.filter(it => it.question_count > 0).sorted_by(it => it.id[..])
  percents = [shown.median, shown.first_median]
    + shown.forecasters.flat_map(it => [some(Int(it.last)), it.last_counted.map(last => Int(last))])
    + shown.posts.map(it => it.author_percent.map(percent => Int(percent)))
    + front.unsettled.flat_map(it => [it.glimpse?.median, it.glimpse?.mine.map(mine => Int(mine))])
    + front.settled.flat_map(it => [it.median, it.mine.map(mine => Int(mine))])
  percents.map(it => "{it else -1}") + scored.map(it => "{it.gained} {it.last_brier else -1.0}")
}

test "naming a second post changes no median, Brier score, badge or number on the board" (
  numbers: List<Number>,
  known: Hour,
  outcome: Outcome?,
) {
  var shared = office_with(numbers)
  var unshared = office_with(numbers.map(it => Number { ..it, second: none }))
  if outcome is some(recorded) {
    record(edit shared, recorded, hour(known))
    record(edit unshared, recorded, hour(known))
  }

  expect numbers_in(shared) == numbers_in(unshared)
}
