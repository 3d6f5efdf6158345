// A blind start hides the numbers and posts from whoever hasn't given a number.
import calls { Edit, Seen }
import test_tabs { BrowserTab, css }
import server/scenarios { anonymous }
import server/two_worlds
import ./main { play }
import ./office { ask, hour, invited, post, revise, room_of, say, settle, snow, staffed }
import ./questions { Terms }

with scenarios, test_tabs

// Whether the screen has Bo's number, and whether it has his post.
fn shows(tab: BrowserTab) -> (Bool, Bool) {
  (tab.screen().contains("80%"), tab.screen().contains("Plenty cold."))
}

test "a blind start opens the thread with your first number" {
  play(() => {
    office = staffed()
    id = ask(office.lee, is_blind: true)
    say(office.bo, id, 70)
    _ = post(office.bo, id, "Plenty cold.")
    tab = office.ann.open_tab("/questions/{id}")
    expect tab.is_visible("1 forecaster is in so far.") and not tab.is_visible("Plenty cold.")
    expect post(office.ann, id, "Hello?") fails e
      and e.message == "Give your first number before you join the argument."
    tab.type("Your first number", "30")
    tab.click("Give my number")
    expect tab.is_visible("Plenty cold.")
  })
}

test "moving a blind question's cutoff keeps it hidden, even from the lead who moved it" {
  play(() => {
    office = staffed()
    (id, di) = (ask(office.lee, is_blind: true), invited("Di", :lead).0)
    say(office.bo, id, 70)
    terms = Terms { wording: snow, cutoff: hour(3) }
    _ = di.send(Server.questions.amend(id, Edit.of(terms, Terms { ..terms, cutoff: hour(9) })))
    scenarios.wait(4h)
    expect office.cy.send(Server.room.get(id)).room is none
    expect di.send(Server.room.get(id)).room is none
    expect office.lee.send(Server.room.get(id)).room is none
  })
}

test "a blind start hides nothing after the cutoff" {
  play(() => {
    office = staffed()
    id = ask(office.lee, is_blind: true)
    expect office.lee.send(Server.room.get(id)).room is none
    expect office.cy.send(Server.room.get(id)).room is none
    scenarios.wait(3h)
    expect office.lee.send(Server.room.get(id)).room is not none
    expect office.cy.send(Server.room.get(id)).room is not none
  })
}

// Outsiders call every query, including one that's added later, with each id from the scene. Only
// what differs between the worlds is guarded, so keep every number and post inside the secret.
test "until you've given a blind first number, nothing tells you the others' numbers or posts" {
  set_time_limit(5m)
  two_worlds.run(
    play,
    worlds => {
      office = staffed()
      (id, other_lead) = (ask(office.lee, is_blind: true), invited("Di", :lead).0)
      _ = worlds.secretly_either(
        owner: office.ann,
        outsiders: [copy office.cy, copy office.lee, copy other_lead, anonymous()],
        () => {
          say(office.bo, id, 50)
          say(office.ann, id, 10)
          revise(office.ann, id, 20, crediting: post(office.bo, id, "It's a toss-up."))
          office.ann.post_call(Server.posts.add(id, 1, "Too warm."))
        },
        () => {
          say(office.ann, id, 95)
          say(office.bo, id, 60)
          revise(office.bo, id, 85, crediting: post(office.ann, id, "Plenty cold."))
          revise(office.ann, id, 70, crediting: post(office.bo, id, "But rather dry."))
          office.ann.post_call(Server.posts.add(id, none, "So it is."))
        },
      )

      for outsider in [copy office.cy, copy office.lee, copy other_lead] {
        expect outsider.send(Server.forecasts.revise(id, Seen.of(0), 2, 20)) fails e
          and e.kind is :invalid
      }
    },
    // Giving a number is how someone gets in, and ending the forecasting lets everyone in.
    except: [
      "POST /_calls/forecasts/begin",
      "POST /_calls/questions/close",
      "POST /_calls/questions/settle",
    ],
  )
}

// ## It binds the lead who posed the question too

test "the lead who posed it sees only the headcount, and can't post, until they give a number" {
  play(() => {
    office = staffed()
    id = ask(office.lee, is_blind: true)
    say(office.bo, id, 80)
    _ = post(office.bo, id, "Plenty cold.")
    tab = office.lee.open_tab("/")
    expect tab.texts(css("#open footer small")) == ["1 forecaster"] and shows(tab) == (false, false)
    tab.click("Snow by Friday?")
    expect tab.is_visible("1 forecaster is in so far.") and shows(tab) == (false, false)
    expect post(office.lee, id, "Hello?") fails e
      and e.message == "Give your first number before you join the argument."

    tab.type("Your first number", "40")
    tab.click("Give my number")
    expect shows(tab) == (true, true)
    revise(office.lee, id, 70, crediting: 1)
    settle(office.lee, id, :yes)
    expect room_of(office.lee, id).ranking.map(it => (it.author, it.net)) == [("Bo", 30)]
  })
}

test "with no number, they can still reword it, move its cutoff and close it" {
  play(() => {
    office = staffed()
    id = ask(office.lee, is_blind: true)
    tab = office.lee.open_tab("/questions/{id}")
    tab.click("Edit")
    tab.type("Question", "Snow by Saturday?")
    tab.click("Save")
    expect tab.texts(css("h1")) == ["Snow by Saturday?"]
    say(office.bo, id, 80)
    _ = post(office.bo, id, "Plenty cold.")

    tab.reload()
    tab.click("Edit")
    tab.type("Cutoff", "2027-03-02T12:00")
    tab.click("Save")
    expect tab.has_text(css(".timing"), "Tue, Mar 2, 12:00") and shows(tab) == (false, false)

    tab.click("Close now")
    tab.click("End it")
    expect shows(tab) == (true, true) and not tab.is_visible("Give my number")
    expect post(office.lee, id, "Thanks, all.") == 2
    expect say(office.lee, id, 80) fails e and e.message.contains("are final")
  })
}

test "with no number, they can still record the outcome while it's open" {
  play(() => {
    office = staffed()
    id = ask(office.lee, is_blind: true)
    say(office.bo, id, 80)
    _ = post(office.bo, id, "Plenty cold.")
    tab = office.lee.open_tab("/questions/{id}")
    expect shows(tab) == (false, false)
    tab.click("Record the outcome")
    tab.click("It happened")
    tab.click("Record it")
    expect tab.texts(css(".timing .badge")) == ["It happened"] and shows(tab) == (true, true)
  })
}

test "the form for posing a question says that a blind start binds you too" {
  play(() => {
    tab = staffed().lee.open_tab("/ask")
    expect tab.has_text(
      css("form"),
      "It binds you too: you can't read or post until you've given yours.",
    )
  })
}
