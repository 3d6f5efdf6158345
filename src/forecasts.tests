import test_tabs { css }
import server/scenarios { anonymous, becomes_true, wait }
import ./main { play }
import ./office { Office, ask, post, revise, room_of, say, snow, staffed }

with scenarios

test "a forecaster gives a first number, and sees it beside the office's median" with test_tabs {
  play(() => {
    office = staffed()
    id = ask(office.lee)
    say(office.bo, id, 10)
    say(office.cy, id, 20)
    tab = office.ann.open_tab("/")
    tab.click("Snow by Friday?")
    tab.type("Your first number", "101")
    tab.click("Give my number")
    expect tab.is_visible("Enter a whole number from 0 to 100.")
    tab.type("Your first number, on a slider", "90")
    tab.click("Give my number")
    expect tab.texts(css(".big-number")) == ["90%", "20%"]
    expect tab.is_visible("You can revise once a colleague has written a post for you to credit.")
    expect not tab.is_visible("Give my number")
  })
}

test "a second first number is refused, since it would change one without crediting a post" {
  play(() => {
    office = staffed()
    id = ask(office.lee)
    say(office.ann, id, 30)
    expect say(office.ann, id, 90) fails e and e.message.contains("already given a number")
    expect room_of(office.ann, id).forecasters.map(it => it.last) == [30]
  })
}

test "a number needs an account and a question" {
  play(() => {
    office = staffed()
    expect anonymous().send(Server.forecasts.begin(ask(office.lee), Seen.of(snow), 30)) fails e
      and e.kind is :signed_out
    expect office.ann.send(Server.forecasts.begin("nothing", Seen.of(snow), 30)) fails e
      and e.message == "There's no such question."
  })
}

test "an open screen closes by itself at the cutoff, and the server refuses too" with test_tabs {
  play(() => {
    office = staffed()
    id = ask(office.lee)
    wait(2h + 58m)
    tab = office.ann.open_tab("/questions/{id}")
    expect tab.is_visible("Give my number")
    wait(2m)
    expect tab.is_visible("Waiting for the weather") and not tab.is_visible("Give my number")
    expect say(office.ann, id, 30) fails e
      and e.message == "The cutoff has passed, so the numbers are final."
  })
}

// ## Revising

// Ann says 30% and writes post 1. Bo says 70% and writes posts 2 and 3.
fn argue(office: Office) -> Text {
  id = ask(office.lee)
  say(office.ann, id, 30)
  say(office.bo, id, 70)
  _ = post(office.ann, id, "The valley is too warm.")
  _ = post(office.bo, id, "Not once it starts to fall.")
  _ = post(office.bo, id, "The noon run is colder.")
  id
}

fn anns_moves(office: Office, id: Str) -> List<(Int, Int, Int)> {
  moves = room_of(office.lee, id).forecasters[0].moves
  moves.map(move => (move.post_number, Int(move.from), Int(move.to)))
}

test "a forecaster revises from a colleague's post, which then shows the move" with test_tabs {
  play(() => {
    office = staffed()
    id = argue(office)
    tab = office.ann.open_tab("/questions/{id}")
    tab.click("This moved me: #2")
    tab.click("Move my number")
    expect tab.is_visible("You're already at 30%. Enter your new number.")
    tab.type("Your new number", "55")
    expect tab.has_text(css("dialog"), "Bo's post will be credited with moving you up 25 points.")
    tab.click("Move my number")
    expect tab.texts(css("#post-2 .moves li")) == ["Ann 30% → 55%"]

    tab.click("This moved me: #2")
    tab.type("The post that moved you", "3")
    tab.type("Your new number", "54")
    expect tab.has_text(css("dialog"), "moving you down 1 point.")
    tab.click("Move my number")
    expect anns_moves(office, id) == [(2, 30, 55), (3, 55, 54)]
    expect tab.texts(css("#post-1 .badge")) == ["at 30%"]
  })
}

test "a revision isn't sent until a post has been named" with test_tabs {
  play(() => {
    office = staffed()
    id = argue(office)
    tab = office.ann.open_tab("/questions/{id}")
    tab.click("Revise my number")
    tab.type("Your new number", "55")
    tab.click("Move my number")
    expect tab.count(css("dialog .field-error")) == 1 and anns_moves(office, id).is_empty()
    tab.type("The post that moved you", "3")
    tab.click("Move my number")
    expect anns_moves(office, id) == [(3, 30, 55)]
  })
}

test "nobody can credit their own post, or one that isn't in the thread" with test_tabs {
  play(() => {
    office = staffed()
    id = argue(office)
    tab = office.ann.open_tab("/questions/{id}")
    expect not tab.is_visible("This moved me: #1")
    tab.click("This moved me: #2")
    expect tab.texts(css("dialog option")).map(it => it.first_bytes(6))
      == ["Choose", "#2 Bo:", "#3 Bo:", "No sec", "#2 Bo:", "#3 Bo:"]
    expect revise(office.ann, id, 10, crediting: 1) fails e
      and e.message == "You can't credit your own post. Name a colleague's."
    expect revise(office.ann, id, 10, crediting: each(0, 4)) fails e and e.kind is :not_found
    expect anns_moves(office, id).is_empty()
  })
}

test "someone with no number can't revise" with test_tabs {
  play(() => {
    office = staffed()
    id = argue(office)
    expect not office.lee.open_tab("/questions/{id}").is_visible("This moved me: #1")
    expect revise(office.lee, id, 10, crediting: 1) fails e
      and e.message == "Give a first number before you revise it."
  })
}

test "a revision that's begun before the cutoff and sent after it is refused" with test_tabs {
  play(() => {
    office = staffed()
    id = argue(office)
    wait(2h + 58m)
    tab = office.ann.open_tab("/questions/{id}")
    tab.click("This moved me: #2")
    tab.type("Your new number", "55")
    wait(2m)
    tab.click("Move my number")
    expect tab.is_visible("The cutoff has passed, so the numbers are final.")
    expect anns_moves(office, id).is_empty()
  })
}

test "a revision from a screen that's behind is stopped once" with test_tabs {
  play(() => {
    office = staffed()
    id = argue(office)
    tab = office.ann.open_tab("/questions/{id}")
    tab.click("This moved me: #2")
    tab.type("Your new number", "50")
    tab.set_network(:late_request(2s))
    tab.click("Move my number")
    revise(office.ann, id, 80, crediting: 3)
    expect becomes_true(9s, () => tab.has_text(css("dialog"), "You've changed your number since."))
    tab.set_network(:ok)
    expect tab.has_text(css("dialog"), "moving you down 30 points.")
    expect anns_moves(office, id) == [(3, 30, 80)]
  })
}

test "a post that's marked as late earns no credit, even if the clock is set back" {
  play(() => {
    office = staffed()
    id = argue(office)
    wait(3h)
    late = post(office.bo, id, "It's snowing now.")
    scenarios.move_clock(-30m)
    shown = copy room_of(office.ann, id).posts[late - 1]
    expect shown.is_late and not shown.may_credit
    expect revise(office.ann, id, 100, crediting: late) fails e
      and e.message == "That post was written after the cutoff, so it can't earn credit."
    expect anns_moves(office, id).is_empty()
  })
}
