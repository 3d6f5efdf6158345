// Proves that a blind start gives nothing away. Nothing calls this code.
//
// Each proof takes two offices that may have quite different numbers and posts, and shows that
// someone who still has to give their first number can't tell them apart.
import calls { Seen }
import server/backend { Now, Staff, Tx, User }
import ../share/terms { Observation, Outcome, Percent, PostText }
import ./access
import ./board
import ./forecasts
import ./posts
import ./questions
import ./room
import ./state { State }

// All that a blind start shows is the question, people's names, and how many have given a number.
spec fn look_alike(a: State, b: State, user_id: Str, now: Moment, id: Str) -> Bool {
  access.is_hidden(a, user_id, now, id)
    and access.is_hidden(b, user_id, now, id)
    and identical(a.questions, b.questions)
    and identical(a.names, b.names)
    and a.paths.count_in(:under(id)) == b.paths.count_in(:under(id))
}

pub proof fn screen_tells_nothing(a: State, b: State, user: User, now: Now, id: Text) {
  require look_alike(a, b, user.id, now, id)

  // Neither call is refused, as `room.get` claims for any question that exists.
  claim if room.get(user, now, a, id) returns from_a and room.get(user, now, b, id) returns from_b {
    from_a == from_b
  }
}

pub proof fn card_tells_nothing(a: State, b: State, user: User, now: Now, id: Text) {
  require look_alike(a, b, user.id, now, id)

  claim board.show_card(a, user, now, id) == board.show_card(b, user, now, id)
}

// A refusal could give away which posts there are, or who wrote one.
pub fn posting_tells_nothing(
  edit a: State,
  edit b: State,
  user: User,
  edit tx: Tx,
  id: Text,
  reply_to: Int?,
  text: PostText,
) -> ProofOnly<Bool> fails nothing {
  claim result

  spec applies = look_alike(a, b, tx.user_id, tx.now, id)
  from_a = refusal_of(() => { _ = posts.add(user, edit a, edit tx, id, reply_to, text) })
  from_b = refusal_of(() => { _ = posts.add(user, edit b, edit tx, id, reply_to, text) })
  proof_only(not applies or (from_a is not none and identical(from_a, from_b)))
}

pub fn revising_tells_nothing(
  edit a: State,
  edit b: State,
  user: User,
  edit tx: Tx,
  id: Text,
  seen: Seen<Int>,
  post_number: Int,
  percent: Percent,
  second: Int?,
) -> ProofOnly<Bool> fails nothing {
  claim result

  spec applies = look_alike(a, b, tx.user_id, tx.now, id)
  from_a = refusal_of(
    () => forecasts.revise(user, edit a, edit tx, id, seen, post_number, percent, second)
  )
  from_b = refusal_of(
    () => forecasts.revise(user, edit b, edit tx, id, seen, post_number, percent, second)
  )
  proof_only(not applies or (from_a is not none and identical(from_a, from_b)))
}

// Nor does trying to record an outcome, with whatever time, until a record has been saved.
pub fn settling_tells_nothing(
  edit a: State,
  edit b: State,
  lead: Staff,
  edit tx: Tx,
  id: Text,
  seen: Seen<Int>,
  outcome: Outcome,
  observation: Observation,
  known_at: Moment?,
) -> ProofOnly<Bool> fails nothing {
  claim result

  spec applies = look_alike(a, b, tx.user_id, tx.now, id)
  from_a = refusal_of(
    () => questions.settle(lead, edit a, edit tx, id, seen, outcome, observation, known_at)
  )
  from_b = refusal_of(
    () => questions.settle(lead, edit b, edit tx, id, seen, outcome, observation, known_at)
  )
  proof_only(not applies or identical(from_a, from_b))
}

fn refusal_of<E>(call: fn() fails E) -> E? {
  call() catch refusal { return refusal }
  none
}
