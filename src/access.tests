import calls { Edit, Seen }
import server/access_test { Customer }
import server/request_search
import server/scenarios { anonymous }
import server/two_worlds
import ./main { play }
import ./office { ask, hour, invited, post, revise, say, settle, signed_in, snow, still_invited }
import ./people
import ./questions { Terms }
import ./room

// This fails if a user can see or change what's another's, or use what's only for staff. It finds
// each export by itself, and what the whole office is meant to share is listed here.
test "each route keeps users apart" with scenarios {
  set_time_limit(5m)
  access_test.run(play, set_up_users, [
    :shared("/_calls/account/join"),
    :shared("/_calls/reset/*"),
    :shared("/_calls/board/*"),
    :shared("/_calls/forecasts/*"),
    :shared("/_calls/posts/*"),
    :shared("/_calls/room/*"),
    :shared("/_calls/standings/*"),
  ])
}

// The test above lets a `:shared` route send anything. This one plays a scene twice, changing only
// a secret, and fails if any route then sends an outsider something different.
test "only staff can tell what a member's email address is" with scenarios {
  set_time_limit(5m)
  two_worlds.run(play, worlds => {
    (admin, (bo, _)) = (signed_in("admin"), invited("bo"))

    // The test can't make up a revision by itself, so this gives it one to copy.
    id = ask(admin)
    say(bo, id, 30)
    revise(bo, id, 40, crediting: post(admin, id, "Colder."))
    _ = worlds.secretly_either(
      owner: admin,
      outsiders: [bo, anonymous()],
      () => admin.post_call(Server.people.invite("Ann", "ann@example.com", :forecaster)),
      () => admin.post_call(Server.people.invite("Ann", "amy@example.com", :forecaster)),
    )
  })
}

// The mutations are meant to refuse first, in words, so a call that gets as far as a rule is a bug.
test "no sequence of calls breaks a rule or gets a 500" (seed: request_search.Seed) with scenarios {
  set_time_limit(5m)
  request_search.run(play, seed, set_up_users)
}

// List what a lower role may use after `except`, so that a route that's added later is refused too.
const only_for_admins = """
  /_calls/people/* except /_calls/people/list /_calls/people/invite /_calls/people/withdraw
  /_calls/people/set_disabled
  """

// This is called for each of two users, on one server. If the test can't make an export work, it
// prints a line to add here, and a release waits for that.
fn set_up_users(name: Str) -> Customer {
  (user, signed_out, admin) = (invited(name).0, invited("old-{name}").0, signed_in("admin"))
  expect signed_out.post("/_calls/sign_out", "").status() == 204
  ((clerk, _), (leaver, leaver_id)) =
    (invited("clerk-{name}", :lead), invited("left-{name}", :lead))
  id = ask(clerk, title: "Snow for {name}?", cutoff: hour(48), is_blind: true)
  say(clerk, id, 60)
  say(user, id, 30)
  revise(user, id, 40, crediting: post(clerk, id, "Colder, {name}."))
  _ = post(user, id, "So says {name}.")

  // These show the tests how to amend and settle a question.
  (spare, terms) = (ask(clerk, cutoff: hour(48)), Terms { wording: snow, cutoff: hour(48) })
  _ = clerk.send(Server.questions.amend(spare, Edit.of(terms, Terms { ..terms, cutoff: hour(72) })))
  settle(clerk, spare, :yes, known_at: clerk.send(Server.room.get(spare)).asked_at)
  settle(clerk, ask(clerk, cutoff: hour(48)), :called_off)

  // These show them how to give a role and withdraw an invitation, and leave one to try that on.
  ((awaited_id, _), (dropped_id, _)) =
    (still_invited("awaited-{name}", :lead), still_invited("dropped-{name}"))
  admin.send(Server.people.set_role(awaited_id, :forecaster))
  clerk.send(Server.people.withdraw(dropped_id))
  Customer {
    people: [user],
    staff: [copy admin, copy clerk],  // They may see every user's data.
    staff_only: ["/_calls/people/*", "/_calls/questions/*"],
    refused: [(signed_out, "/_calls/account/me"), (clerk, only_for_admins)],
    leavers: [(leaver, admin.new_call(Server.people.set_disabled(leaver_id, true)))],
  }
}
