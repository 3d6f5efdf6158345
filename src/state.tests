// These tests break each rule in `State.rules` on purpose. The mutations never do, so nothing else
// would notice if a rule were weakened or removed.
import system { FakeDisk, FakeLog }
import ../share/terms { Percent }
import ./office { hour }
import ./question { Verdict }
import ./path { Revision }
import ./saved_office { office_with, path_of, put_path, put_post, snow_question }

// Lee, who is the only lead, has asked about snow, and Ann and Bo have written posts 1 and 2.
// Ann said 30%, and then Bo's post moved her to 40%.
fn sample_state() -> State {
  office_with(authors: ["ann", "bo"], paths: [path_of("ann", 30, [(40, 2)])])
}

fn begin(edit db: State, forecaster_id: Str, at: Moment) {
  put_path(edit db, Path { forecaster_id, first: 50, began_at: at })
}

// Returns whether the rules let `user_id` make this edit to the sample at that time.
fn is_allowed(
  user_id: Str,
  now: Moment = hour(1),
  before: State = sample_state(),
  make_edit: fn(edit State),
) -> Bool {
  role = if user_id == "lee" { Role.lead } else { Role.forecaster }
  var after = copy before, tx = saved_state.fake_tx(user_id, now, role.rank())
  make_edit(edit after)
  saved_state.run_rules(before, after, edit tx)
  tx.broken_rule is none
}

// Gives Ann's path another revision, after making any other change to it.
fn revise(edit db: State, post_number: Int, at: Moment, tamper: fn(edit Path) = leave_alone) {
  var path = path_of("ann", 30, [(40, 2)])
  tamper(edit path)
  path.revisions.push(Revision { percent: 60, post_number, at })
  put_path(edit db, path)
}

fn leave_alone(edit _path: Path) {}

fn move_cutoff(edit db: State, cutoff: Moment) {
  db.questions.put("snow", Question { ..snow_question, cutoff })
}

const it_snowed = Verdict { outcome: :yes, observation: "", lead_id: "lee", at: hour(1) }

fn record(edit db: State, verdicts: List<Verdict>) {
  db.questions.put("snow", Question { ..snow_question, verdicts })
}

test "only a lead can set someone else's name" {
  expect is_allowed(each("ann", "lee"), db => db.names.put("ann", "Ann"))
  expect not is_allowed("bo", db => db.names.put("ann", "Ann"))
}

test "a name says who someone is" {
  var named = sample_state()
  named.names.put("ann", "Ann")
  named.names.put("bo", "Bo")
  expect is_allowed("ann", before: named, db => db.names.put("ann", each("ANN", "Bo K")))
  expect not is_allowed(
    "ann",
    before: named,
    db => db.names.put("ann", each("bo", "B.o", "\u{200e}", "...", "\u{202e}oB")),
  )
}

// Returns whether Lee, the lead, may give that name to Ann's account, or else remove her name.
fn may_name_ann(name: UserName?, has_accepted: Bool) -> Bool {
  var tx = saved_state.fake_tx("lee", hour(1), Role.lead.rank())
  password = if has_accepted {
    members.hash_password("a-password", database)
  } else {
    members.no_password()
  }

  id = members.add_account(edit tx, "ann@example.com", password, database).to_member().id
  var before = State {}
  before.names.put(id, "Ann")
  var after = copy before
  if name is some(new_name) { after.names.put(id, new_name) } else { after.names.remove(id) }
  saved_state.run_rules(before, after, edit tx)
  tx.broken_rule is none
}

test "a lead can name someone who is invited, but can't rename a member or leave them nameless"
    with Fs, Disk = FakeDisk.new(), Log = FakeLog.new() {
  // Making an account takes its options from an open store.
  with saved_state.Store = database.open_in("data", store_options) {
    expect may_name_ann("Annie", has_accepted: false)
    expect not may_name_ann("Annie", has_accepted: true)
    expect not may_name_ann(none, has_accepted: each(false, true))
  }
}

test "only a lead poses or changes a question, and none is removed" {
  expect is_allowed("lee", db => db.questions.put("fog", snow_question))
  anns = Question { ..snow_question, asker_id: "ann" }
  expect not is_allowed("ann", db => db.questions.put("fog", anns))
  expect not is_allowed("ann", db => move_cutoff(edit db, hour(4)))
  expect not is_allowed("lee", db => db.questions.remove("snow"))
}

test "nobody poses a question in someone else's name" {
  anns = Question { ..snow_question, asker_id: "ann" }
  expect not is_allowed("lee", db => db.questions.put(each("snow", "fog"), anns))
}

test "a blind start is never lifted or added, and another lead can't take the question over" {
  var blind = sample_state(), dis = sample_state()
  blind_question = Question { ..snow_question, is_blind: true }
  blind.questions.put("snow", blind_question)
  extended = Question { ..blind_question, cutoff: hour(4) }
  expect is_allowed("lee", before: blind, db => db.questions.put("snow", extended))
  expect not is_allowed("lee", before: blind, db => db.questions.put("snow", snow_question))
  expect not is_allowed("lee", db => db.questions.put("snow", blind_question))

  dis.questions.put("snow", Question { ..blind_question, asker_id: "di" })
  expect not is_allowed("lee", before: dis, db => db.questions.put("snow", blind_question))
}

test "a cutoff that has passed never moves, and none is set in the past" {
  expect is_allowed("lee", db => move_cutoff(edit db, hour(each(1, 2, 9))))
  expect not is_allowed("lee", db => move_cutoff(edit db, hour(0)))
  expect not is_allowed("lee", now: hour(3), db => move_cutoff(edit db, hour(9)))
  expect not is_allowed("lee", now: hour(4), db => db.questions.put("fog", snow_question))
}

test "a question isn't reworded once it has a number" {
  var reworded = snow_question, unanswered = sample_state()
  reworded.wording.title = "No snow by Friday?"
  unanswered.paths.clear()
  expect is_allowed("lee", before: unanswered, db => db.questions.put("snow", reworded))
  expect not is_allowed("lee", db => db.questions.put("snow", reworded))
}

test "a closed question keeps its cutoff and wording, even if the clock is set back" {
  var reworded = snow_question, unanswered = sample_state()
  reworded.wording.title = "No snow by Friday?"
  unanswered.paths.clear()
  expect not is_allowed(
    "lee",
    now: hour(3),
    before: unanswered,
    db => db.questions.put("snow", reworded),
  )

  var settled = sample_state()
  record(edit settled, [it_snowed])
  extended = Question { ..snow_question, cutoff: hour(9), verdicts: [it_snowed] }
  expect not is_allowed("lee", before: settled, db => db.questions.put("snow", extended))
}

test "a question that a lead has closed takes no number, and can't be reopened" {
  var closed = sample_state()
  closed.questions.put("snow", Question { ..snow_question, is_closed_by_lead: true })
  expect not is_allowed("ann", before: closed, db => revise(edit db, 2, hour(1)))
  expect not is_allowed("lee", before: closed, db => db.questions.put("snow", snow_question))
}

test "an outcome stays on the record, and no number changes after it" {
  expect is_allowed("lee", db => record(edit db, [it_snowed]))
  expect not is_allowed("lee", db => record(edit db, [Verdict { ..it_snowed, lead_id: "di" }]))

  var settled = sample_state()
  record(edit settled, [it_snowed])
  correction = Verdict { ..it_snowed, outcome: :no }
  expect is_allowed("lee", before: settled, db => record(edit db, [it_snowed, correction]))
  expect not is_allowed("lee", before: settled, db => record(edit db, [correction]))
  expect not is_allowed("lee", before: settled, db => record(edit db, []))
  expect not is_allowed("ann", before: settled, db => revise(edit db, 2, hour(1)))
}

test "only a yes or a no became known, between the posing and now" {
  timed = Verdict { ..it_snowed, known_at: hour(each(0, 1)) }
  expect is_allowed("lee", db => record(edit db, [timed]))
  expect not is_allowed("lee", db => record(edit db, [Verdict { ..timed, outcome: :called_off }]))
  impossible = Verdict { ..it_snowed, known_at: each(hour(0) - 1ms, hour(1) + 1ms) }
  expect not is_allowed("lee", db => record(edit db, [impossible]))

  var settled = sample_state()
  record(edit settled, [timed])
  expect not is_allowed("lee", before: settled, db => record(edit db, [timed, impossible]))
  expect not is_allowed("lee", before: settled, db => record(edit db, [it_snowed]))
}

test "nobody posts in someone else's name, or backdates a post" {
  expect is_allowed("bo", db => put_post(edit db, 3, "bo", at: hour(1)))
  expect not is_allowed(each("ann", "lee"), db => put_post(edit db, 3, "bo", at: hour(1)))
  expect not is_allowed("bo", db => put_post(edit db, 3, "bo", at: hour(0)))
}

test "a post says whether it was in time" {
  expect not is_allowed("bo", db => put_post(edit db, 3, "bo", at: hour(1), was_in_time: false))
  expect not is_allowed("bo", db => put_post(edit db, 3, "bo", at: hour(1), was_in_time: none))
  expect not is_allowed("bo", now: hour(3), db => put_post(edit db, 3, "bo", at: hour(3)))
  expect is_allowed(
    "bo",
    now: hour(3),
    db => put_post(edit db, 3, "bo", at: hour(3), was_in_time: false),
  )
}

test "a post is never edited or removed" {
  expect not is_allowed("bo", db => put_post(edit db, 2, "bo", at: hour(1)))
  expect not is_allowed(each("bo", "lee"), db => db.posts.remove(("snow", 2)))
}

// Returns whether Bo may add to a thread that has that many posts, of which he wrote `own`.
fn may_add_to(total: Int, own: Int) -> Bool {
  var sample = sample_state()
  for number in 1..=total {
    put_post(edit sample, number, if number <= own { "bo" } else { "ann" }, at: hour(0))
  }

  is_allowed("bo", before: sample, db => put_post(edit db, total + 1, "bo", at: hour(1)))
}

test "a thread takes 2,000 posts, and 500 from one person" {
  expect may_add_to(1_999, own: 499)
  expect not may_add_to(each(2_000, 2_500), own: 0)
  expect not may_add_to(1_000, own: each(500, 600))

  // Several at once could pass a limit together.
  expect not is_allowed("bo", db => {
    for number in [3, 4] { put_post(edit db, number, "bo", at: hour(1)) }
  })
}

test "nobody gives or changes a number for someone else" {
  expect is_allowed("bo", db => begin(edit db, "bo", hour(1)))
  expect not is_allowed(each("ann", "lee"), db => begin(edit db, "bo", hour(1)))

  expect not is_allowed(each("bo", "lee"), db => revise(edit db, 2, hour(1)))

  cys = Private("snow", Path { forecaster_id: "cy", first: 50, began_at: hour(1) })
  expect not is_allowed("bo", db => db.paths.put(("snow", each("bo", "cy")), cys))
}

test "nobody gives or changes a number after the cutoff" {
  expect is_allowed("ann", now: hour(3) - 1ms, db => revise(edit db, 2, hour(3) - 1ms))
  expect not is_allowed("ann", now: hour(3), db => revise(edit db, 2, hour(3)))
  expect is_allowed("bo", now: hour(3) - 1ms, db => begin(edit db, "bo", hour(3) - 1ms))
  expect not is_allowed("bo", now: hour(3), db => begin(edit db, "bo", hour(3)))
}

test "a number stays on the record, with the time at which it was given" {
  expect not is_allowed("ann", db => db.paths.remove(("snow", "ann")))
  expect not is_allowed("ann", db => put_path(edit db, path_of("ann", each(30, 90), [])))
  expect not is_allowed("bo", db => begin(edit db, "bo", hour(0)))
}

test "a revision can't be backdated, or rewrite the numbers before it" {
  expect not is_allowed("ann", db => revise(edit db, 2, hour(0)))
  expect not is_allowed("ann", db => revise(edit db, 2, hour(1), tamper: path => path.first = 5))
  expect not is_allowed(
    "ann",
    db => revise(edit db, 2, hour(1), tamper: path => path.revisions.clear()),
  )
  expect not is_allowed(
    "ann",
    db => revise(edit db, 2, hour(1), tamper: path => path.revisions[0].post_number = 1),
  )
  expect not is_allowed(
    "ann",
    db => revise(edit db, 2, hour(1), tamper: path => path.revisions[0].second_post_number = 1),
  )
}

test "a revision credits a colleague's post" {
  expect is_allowed("ann", db => revise(edit db, 2, hour(1)))
  expect not is_allowed("ann", db => revise(edit db, each(1, 3), hour(1)))
}

test "a post from after the cutoff earns no credit, even if the clock is set back" {
  var sample = sample_state()
  put_post(edit sample, 3, "bo", at: hour(3) - 1ms, was_in_time: none)
  put_post(edit sample, 4, "bo", at: hour(3), was_in_time: none)
  put_post(edit sample, 5, "bo", at: hour(0), was_in_time: false)
  expect is_allowed("ann", before: sample, db => revise(edit db, 3, hour(1)))
  expect not is_allowed("ann", before: sample, db => revise(edit db, each(4, 5), hour(1)))
}

// Returns whether Ann, who has that path, may revise it to `percent`.
fn may_move(path: Path, percent: Percent) -> Bool {
  var sample = sample_state(), revised = path
  put_path(edit sample, path)
  revised.revisions.push(Revision { percent, post_number: 2, at: hour(1) })
  is_allowed("ann", before: sample, db => put_path(edit db, revised))
}

test "nobody credits one post with over 100 points either way, or adds to more than that" {
  raised = path_of("ann", 0, [(99, 2), (50, 1)])
  expect may_move(raised, 51) and not may_move(raised, 52)
  lowered = path_of("ann", 100, [(1, 2), (50, 1)])
  expect may_move(lowered, 49) and not may_move(lowered, 48)
  piled_up = path_of("ann", 0, [(100, 2), (0, 1), (100, 2), (50, 1)])
  expect may_move(piled_up, 49) and not may_move(piled_up, 51)
}

// Returns whether Ann, who has that path, may share a move to `percent` between two posts. Bo has
// also written post 3, and post 4, which is late.
fn may_share(path: Path, percent: Percent, first: Int, second: Int) -> Bool {
  var sample = sample_state(), revised = path
  put_path(edit sample, path)
  put_post(edit sample, 3, "bo", at: hour(0))
  put_post(edit sample, 4, "bo", at: hour(0), was_in_time: false)
  revised.revisions.push(Revision {
    percent,
    post_number: first,
    second_post_number: second,
    at: hour(1),
  })

  is_allowed("ann", before: sample, db => put_path(edit db, revised))
}

test "a shared move names two different posts by colleagues, which were in time" {
  (path, unfit) = (path_of("ann", 30, []), each(1, 2, 4, 5))
  expect may_share(path, 60, 2, 3)
  expect not may_share(path, 60, 2, unfit) and not may_share(path, 60, unfit, 2)
}

test "a shared move has a point for each post" {
  path = path_of("ann", 30, [])
  expect may_share(path, each(28, 32), 2, 3) and not may_share(path, each(29, 30, 31), 2, 3)
}

test "neither half takes its post past 100" {
  raised = path_of("ann", 0, [(99, 2), (50, 1)])
  expect may_share(raised, 52, 2, 3) and not may_share(raised, 53, 2, 3)
  expect may_share(raised, 53, 3, 2) and not may_share(raised, 54, 3, 2)
}

test "a revision changes the number, though it may go back to an earlier one" {
  expect may_move(path_of("ann", 30, []), 31) and not may_move(path_of("ann", 30, []), 30)
  twice_moved = path_of("ann", 30, [(40, 2), (50, 2)])
  expect may_move(twice_moved, each(30, 40)) and not may_move(twice_moved, 50)
}
