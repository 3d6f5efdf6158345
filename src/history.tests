// An office's history only grows, and one request has much less memory than the store.
import tasks
import server/backend { fake_user }
import ../share/terms { Outcome, Percent, Period }
import ./board
import ./office { hour }
import ./question { Question }
import ./saved_office { add_verdict, path_of, put_path, put_post, snow_question }
import ./standings
import ./state { State }

// Adds a question with that many of the longest posts. Bo wrote them, and each has moved Ann.
fn add_question(edit db: State, post_count: Int, outcome: Outcome?) {
  id = "question {db.questions.size()}"
  db.questions.insert(id, Question { ..snow_question, cutoff: hour(99) })
  if outcome is some(known) { add_verdict(edit db, known, hour(99), question_id: id) }
  for number in 1..=post_count {
    put_post(edit db, number, "bo", text: "🌨".repeat(4_000), question_id: id)
  }

  steps = List.filled_by(post_count, i => (Percent(i + 1), i + 1))
  put_path(edit db, path_of("ann", 0, steps), question_id: id)
}

// Enough for a few threads of twenty posts, at 16 KB each.
const request_limits = tasks.Limits { memory: 4 << 20 }

test "the standings open when the threads together are larger than a request's memory" {
  var db = State {}
  for _ in 0..50 { add_question(edit db, 20, :yes) }
  shown = tasks.isolated(
    limits: request_limits,
    () => standings.get(fake_user("ann"), hour(100), db, :all_time),
  )
  expect shown.people.map(it => (it.id, it.net)) == [("bo", 1_000), ("ann", 0)]
}

type Length = Int where 0 <= it <= 20

test "no screen that lists questions needs more than a few threads in memory" (
  post_counts: (Length, Length),
  outcomes: (Outcome?, Outcome?),
) {
  var db = State {}
  for _ in 0..25 {
    add_question(edit db, post_counts.0, outcomes.0)
    add_question(edit db, post_counts.1, outcomes.1)
  }

  (ann, now) = (fake_user("ann"), hour(100))
  unsettled_count = tasks.isolated(limits: request_limits, () => {
    for period in Period.all { _ = standings.get(ann, now, db, period) }
    board.get(ann, now, db).unsettled.size
  })

  expect unsettled_count
      + tasks.isolated(limits: request_limits, () => board.archive(ann, now, db)).size
    == 50
}
