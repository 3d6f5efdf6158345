import calls { Edit, Seen }
import test_tabs
import server/access_test { Customer }
import server/request_search
import server/scenarios { anonymous }
import server/two_worlds
import ./account { joined }
import ./forecasts
import ./main { play }
import ./office {
  ask, hour, invited, post, revise, say, settle, signed_in, snow, staffed, still_invited,
}
import ./people
import ./posts
import ./questions { Terms }
import ./room

// This fails if a user can see or change what's another's, or use what's only for staff. It finds
// each export by itself, and what the whole office is meant to share is listed here.
test "each route keeps users apart" with scenarios {
  set_time_limit(5m)
  access_test.run(play, set_up_users, [
    :shared("/_calls/account/join"),
    :shared("/_calls/reset/*"),
    :shared("/_calls/board/*"),
    :shared("/_calls/forecasts/*"),
    :shared("/_calls/posts/*"),
    :shared("/_calls/room/*"),
    :shared("/_calls/standings/*"),
  ])
}

// The test above lets a `:shared` route send anything. This one plays a scene twice, changing only
// a secret, and fails if any route then sends an outsider something different.
test "only staff can tell what a member's email address is" with scenarios {
  set_time_limit(5m)
  two_worlds.run(play, worlds => {
    (admin, (bo, _)) = (signed_in("admin"), invited("bo"))

    // The test can't make up a revision by itself, so this gives it one to copy.
    id = ask(admin)
    say(bo, id, 30)
    revise(bo, id, 40, crediting: post(admin, id, "Colder."))
    _ = worlds.secretly_either(
      owner: admin,
      outsiders: [bo, anonymous()],
      () => admin.post_call(Server.people.invite("Ann", "ann@example.com", :forecaster)),
      () => admin.post_call(Server.people.invite("Ann", "amy@example.com", :forecaster)),
    )
  })
}

// Outsiders call every query, including one that's added later, with each id from the scene. Only
// what differs between the worlds is guarded, so keep every number and post inside the secret.
test "until you've given a blind first number, nothing tells you the others' numbers or posts"
    with scenarios {
  set_time_limit(5m)
  two_worlds.run(
    play,
    worlds => {
      office = staffed()
      (id, other_lead) = (ask(office.lee, is_blind: true), invited("Di", :lead).0)
      _ = worlds.secretly_either(
        owner: office.ann,
        outsiders: [copy office.cy, copy office.lee, copy other_lead, anonymous()],
        () => {
          say(office.bo, id, 50)
          say(office.ann, id, 10)
          revise(office.ann, id, 20, crediting: post(office.bo, id, "It's a toss-up."))
          office.ann.post_call(Server.posts.add(id, 1, "Too warm."))
        },
        () => {
          say(office.ann, id, 95)
          say(office.bo, id, 60)
          revise(office.bo, id, 85, crediting: post(office.ann, id, "Plenty cold."))
          revise(office.ann, id, 70, crediting: post(office.bo, id, "But rather dry."))
          office.ann.post_call(Server.posts.add(id, none, "So it is."))
        },
      )

      for outsider in [copy office.cy, copy office.lee, copy other_lead] {
        expect outsider.send(Server.forecasts.revise(id, Seen.of(0), 2, 20)) fails e
          and e.kind is :invalid
      }
    },
    // Giving a number is how someone gets in, and ending the forecasting lets everyone in.
    except: [
      "POST /_calls/forecasts/begin",
      "POST /_calls/questions/close",
      "POST /_calls/questions/settle",
    ],
  )
}

// The mutations are meant to refuse first, in words, so a call that gets as far as a rule is a bug.
test "no sequence of calls breaks a rule or gets a 500" (seed: request_search.Seed) with scenarios {
  set_time_limit(5m)
  request_search.run(play, seed, set_up_users)
}

// List what a lower role may use after `except`, so that a route that's added later is refused too.
const only_for_admins = """
  /_calls/people/* except /_calls/people/list /_calls/people/invite /_calls/people/withdraw
  /_calls/people/set_disabled
  """

// This is called for each of two users, on one server. If the test can't make an export work, it
// prints a line to add here, and a release waits for that.
fn set_up_users(name: Str) -> Customer {
  (user, signed_out, admin) = (joined(name), joined("old-{name}"), signed_in("admin"))
  expect signed_out.post("/_calls/sign_out", "").status() == 204
  ((clerk, _), (leaver, leaver_id)) =
    (invited("clerk-{name}", :lead), invited("left-{name}", :lead))
  id = ask(clerk, title: "Snow for {name}?", cutoff: hour(48), is_blind: true)
  say(clerk, id, 60)
  say(user, id, 30)
  revise(user, id, 40, crediting: post(clerk, id, "Colder, {name}."))
  _ = post(user, id, "So says {name}.")

  // These show the tests how to amend and settle a question.
  (spare, terms) = (ask(clerk, cutoff: hour(48)), Terms { wording: snow, cutoff: hour(48) })
  _ = clerk.send(Server.questions.amend(spare, Edit.of(terms, Terms { ..terms, cutoff: hour(72) })))
  settle(clerk, spare, :yes, known_at: clerk.send(Server.room.get(spare)).asked_at)
  settle(clerk, ask(clerk, cutoff: hour(48)), :called_off)

  // These show them how to give a role and withdraw an invitation, and leave one to try that on.
  ((awaited_id, _), (dropped_id, _)) =
    (still_invited("awaited-{name}", :lead), still_invited("dropped-{name}"))
  admin.send(Server.people.set_role(awaited_id, :forecaster))
  clerk.send(Server.people.withdraw(dropped_id))
  Customer {
    people: [user],
    staff: [copy admin, copy clerk],  // They may see every user's data.
    staff_only: ["/_calls/people/*", "/_calls/questions/*"],
    refused: [(signed_out, "/_calls/account/me"), (clerk, only_for_admins)],
    leavers: [(leaver, admin.new_call(Server.people.set_disabled(leaver_id, true)))],
  }
}

test "a blind start opens the thread with your first number" with scenarios, test_tabs {
  play(() => {
    office = staffed()
    id = ask(office.lee, is_blind: true)
    say(office.bo, id, 70)
    _ = post(office.bo, id, "Plenty cold.")
    tab = office.ann.open_tab("/questions/{id}")
    expect tab.is_visible("1 forecaster is in so far.") and not tab.is_visible("Plenty cold.")
    expect post(office.ann, id, "Hello?") fails e
      and e.message == "Give your first number before you join the argument."
    tab.type("Your first number", "30")
    tab.click("Give my number")
    expect tab.is_visible("Plenty cold.")
  })
}

test "moving a blind question's cutoff keeps it hidden, even from the lead who moved it"
    with scenarios {
  play(() => {
    office = staffed()
    (id, di) = (ask(office.lee, is_blind: true), invited("Di", :lead).0)
    say(office.bo, id, 70)
    terms = Terms { wording: snow, cutoff: hour(3) }
    _ = di.send(Server.questions.amend(id, Edit.of(terms, Terms { ..terms, cutoff: hour(9) })))
    scenarios.wait(4h)
    expect office.cy.send(Server.room.get(id)).room is none
    expect di.send(Server.room.get(id)).room is none
    expect office.lee.send(Server.room.get(id)).room is none
  })
}

test "a blind start hides nothing after the cutoff" with scenarios {
  play(() => {
    office = staffed()
    id = ask(office.lee, is_blind: true)
    expect office.lee.send(Server.room.get(id)).room is none
    expect office.cy.send(Server.room.get(id)).room is none
    scenarios.wait(3h)
    expect office.lee.send(Server.room.get(id)).room is not none
    expect office.cy.send(Server.room.get(id)).room is not none
  })
}
