import test_tabs { css }
import server/scenarios { anonymous }
import ./main { play }
import ./office { ask, hour, post, revise, say, settle, snow, staffed }
import ./people { invited }
import ./room

with scenarios

test "a lead poses a question, and it appears on a forecaster's board" with test_tabs {
  play(() => {
    office = staffed()
    (lee, ann) = (office.lee.open_tab("/"), office.ann.open_tab("/"))
    expect ann.is_visible("No question is open right now.")
    lee.click("Pose a question")
    lee.type("Question", "Snow by Friday?")
    lee.type("Cutoff", "2027-02-28T12:00")
    lee.click("Put it on the board")
    expect lee.is_visible("That time has already passed. Choose a later one.")
    lee.type("Cutoff", "2027-03-04T12:00")
    lee.click("Put it on the board")
    expect scenarios.becomes_true(5s, () => ann.texts(css("h3")) == ["Snow by Friday?"])
  })
}

test "only a lead can pose a question" with test_tabs {
  play(() => {
    office = staffed()
    asking = Server.questions.ask(snow, hour(3), true)
    expect office.ann.send(asking) fails e and e.kind is :forbidden
    expect anonymous().send(asking) fails e and e.kind is :signed_out
    expect not office.ann.open_tab("/").is_visible("Pose a question")
    expect office.ann.open_tab("/ask").is_visible("Only a shift lead can pose a question.")
  })
}

test "a cutoff with a mistyped year is refused" {
  play(() => {
    expect ask(staffed().lee, cutoff: hour(24 * 367)) fails e
      and e.message == "Choose a cutoff within the next year."
  })
}

// ## Outcomes

test "a lead records the outcome and then corrects it, and both records show" with test_tabs {
  play(() => {
    office = staffed()
    id = ask(office.lee)
    scenarios.wait(4h)
    lee = office.lee.open_tab("/questions/{id}")
    lee.click("Record the outcome")
    lee.click("It happened")
    lee.type("What was observed", "2 cm at the gauge.")
    lee.click("Record it")
    lee.click("Correct the outcome")
    lee.click("It didn't happen")
    lee.type("What was observed", "That was the wrong gauge.")
    lee.click("Record it")

    ann = office.ann.open_tab("/questions/{id}")
    expect ann.texts(css(".timing .badge")) == ["It didn't happen"]
    expect ann.has_text(css(".timing"), "Closed Mon, Mar 1, 12:00")
    expect ann.texts(css(".verdict p")) == ["That was the wrong gauge."]
    expect ann.texts(css(".verdict del")) == ["It happened. 2 cm at the gauge."]
  })
}

test "an outcome that arrives early ends the forecasting, even if the clock is set back" {
  play(() => {
    office = staffed()
    id = ask(office.lee)
    say(office.ann, id, 30)
    _ = post(office.bo, id, "Look out of the window.")
    scenarios.wait(1h)
    settle(office.lee, id, :yes)
    expect office.ann.send(Server.room.get(id)).cutoff < hour(2)
    scenarios.move_clock(each(0s, -30m))
    expect revise(office.ann, id, 100, crediting: 1) fails e and e.message.contains("are final")
    expect say(office.cy, id, 100) fails e and e.message.contains("are final")
  })
}

test "only a lead records an outcome" with test_tabs {
  play(() => {
    office = staffed()
    id = ask(office.lee)
    expect not office.ann.open_tab("/questions/{id}").is_visible("Record the outcome")
    expect settle(office.ann, id, :yes) fails e and e.kind is :forbidden
  })
}

test "a lead can't overrule a record that they haven't seen, or repeat one" {
  play(() => {
    office = staffed()
    (id, di) = (ask(office.lee), invited("Di", :lead).0)
    settle(office.lee, id, :yes)
    expect di.send(Server.questions.settle(id, Seen.of(0), :no, "")) fails e
      and e.message.contains("Another outcome has just been recorded.")
    expect settle(di, id, :yes) fails e and e.message == "That's already what the record says."
  })
}
