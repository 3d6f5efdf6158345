import test_tabs { css }
import server/scenarios { anonymous }
import ./main { play }
import ./office { ask, hour, invited, post, revise, say, settle, snow, staffed }
import ./room
import ./forecasts

with scenarios

test "a lead poses a question, and it appears on a forecaster's board" with test_tabs {
  play(() => {
    office = staffed()
    (lee, ann) = (office.lee.open_tab("/"), office.ann.open_tab("/"))
    expect ann.is_visible("No question is open right now.")
    lee.click("Pose a question")
    lee.type("Question", "Snow by Friday?")
    lee.type("Cutoff", "2027-02-28T12:00")
    lee.click("Put it on the board")
    expect lee.is_visible("That time has already passed. Choose a later one.")
    lee.type("Cutoff", "2027-03-04T12:00")
    lee.click("Put it on the board")
    expect scenarios.becomes_true(5s, () => ann.texts(css("h3")) == ["Snow by Friday?"])
    expect ann.is_visible("Hidden until you give your number")
  })
}

test "only a lead can pose a question" with test_tabs {
  play(() => {
    office = staffed()
    asking = Server.questions.ask(snow, hour(3), true)
    expect office.ann.send(asking) fails e and e.kind is :forbidden
    expect anonymous().send(asking) fails e and e.kind is :signed_out
    expect not office.ann.open_tab("/").is_visible("Pose a question")
    expect office.ann.open_tab("/ask").is_visible("Only a shift lead can pose a question.")
  })
}

test "a cutoff with a mistyped year is refused" {
  play(() => {
    expect ask(staffed().lee, cutoff: hour(24 * 367)) fails e
      and e.message == "Choose a cutoff within the next year."
  })
}

// ## Changing an open question

const as_asked = Terms { wording: snow, cutoff: hour(3) }
const reworded = Terms { wording: Wording { ..snow, title: "No snow by Friday?" }, cutoff: hour(3) }

test "a lead rewords a question until it has a number, and then can only move its cutoff"
    with test_tabs {
  play(() => {
    office = staffed()
    id = ask(office.lee)
    lee = office.lee.open_tab("/questions/{id}")
    lee.click("Edit")
    lee.type("Question", "No snow by Friday?")
    lee.click("Save")
    expect lee.texts(css("h1")) == ["No snow by Friday?"]

    say(office.ann, id, 30)
    expect office.lee.send(Server.questions.amend(id, Edit.of(reworded, as_asked))) fails e
      and e.message.contains("Someone has given a number for this wording")
    lee.reload()
    lee.click("Edit")
    expect lee.is_disabled("Question")
    lee.type("Cutoff", "2027-03-02T06:30")
    lee.click("Save")
    expect lee.has_text(css(".timing"), "Tue, Mar 2, 6:30")
  })
}

const was_not_saved = "Your rewording wasn't saved."

test "a number that arrives during a rewording locks the saved wording, and the cutoff still saves"
    with test_tabs {
  play(() => {
    office = staffed()
    id = ask(office.lee)
    lee = office.lee.open_tab("/questions/{id}")
    lee.click("Edit")
    lee.type("Question", "Snow by Saturday?")
    lee.type("What counts as a yes", "Any flake at all.")
    lee.type("Cutoff", "2027-03-02T12:00")
    say(office.ann, id, 30)
    scenarios.wait(5s)

    expect lee.is_disabled("Question") and lee.value("Question") == snow.title
    expect lee.is_disabled("What counts as a yes")
      and lee.value("What counts as a yes") == snow.criteria
    expect lee.has_text(css("dialog"), was_not_saved) and lee.value("Cutoff") == "2027-03-02T12:00"
    lee.click("Save")
    page = office.ann.send(Server.room.get(id))
    expect page.cutoff == hour(27) and page.wording == snow and lee.count(css("dialog")) == 0
  })
}

// When Lee's page hears of the first number, and of another lead's rewording that comes before it.
type Hearing = as_they_come | both_together | after_his_save

test "whatever was typed and whenever the number comes, the dialog locks what was answered"
    with test_tabs {
  set_time_limit(5m)
  play(() => {
    office = staffed()
    (id, di) = (ask(office.lee), invited("Di", :lead).0)
    lee = office.lee.open_tab("/questions/{id}")
    lee.click("Edit")
    typed: List<(Text, Text)> = each(
      [],
      [("Question", "Snow by Saturday?")],
      [("Question", "")],
      [("What counts as a yes", "Any flake at all.")],
      [("Question", "Snow by Saturday?"), ("Question", snow.title)],
    )

    lee.type("Cutoff", "2027-03-02T12:00")
    for (field, text) in typed { lee.type(field, text) }

    (hearing, is_reworded) = (each(Hearing.all), each(false, true))
    if hearing is not :as_they_come { lee.set_network(:offline) }
    if is_reworded {
      _ = di.send(Server.questions.amend(id, Edit.of(as_asked, reworded)))
    }

    scenarios.wait(1s)
    say(office.ann, id, 30)
    if hearing is :after_his_save { lee.click("Save") }
    lee.set_network(:ok)
    scenarios.wait(1m)

    answered = if is_reworded { reworded.wording } else { snow }
    has_lost_typing = typed.size == 1
    if lee.count(css("dialog")) > 0 {
      expect (lee.value("Question"), lee.value("What counts as a yes"))
        == (answered.title, answered.criteria)
      expect lee.is_disabled("Question") and lee.is_disabled("What counts as a yes")
      expect lee.has_text(css("dialog"), was_not_saved) == has_lost_typing
      lee.click("Save")

      // A form stops once, to show what another lead has changed.
      if is_reworded and lee.count(css("dialog")) > 0 { lee.click("Save") }
    } else {
      expect hearing is :after_his_save and not has_lost_typing
    }

    page = office.ann.send(Server.room.get(id))
    expect page.cutoff == hour(27) and page.wording == answered and lee.count(css("dialog")) == 0
  })
}

test "a lead's edit from a screen that's behind doesn't undo another lead's" {
  play(() => {
    office = staffed()
    (id, di) = (ask(office.lee), invited("Di", :lead).0)
    _ = di.send(Server.questions.amend(id, Edit.of(as_asked, Terms {
      ..as_asked,
      cutoff: hour(9),
    })))

    expect office.lee.send(Server.questions.amend(id, Edit.of(as_asked, reworded))) fails e
      and e.message.contains("changed")
    page = office.ann.send(Server.room.get(id))
    expect page.cutoff == hour(9) and page.wording == snow
  })
}

test "a first number isn't saved if the question was reworded on its way" {
  play(() => {
    office = staffed()
    id = ask(office.lee)
    _ = office.lee.send(Server.questions.amend(id, Edit.of(as_asked, reworded)))
    expect office.ann.send(Server.forecasts.begin(id, Seen.of(snow), 90)) fails e
      and e.message.contains("The question has just been reworded.")
  })
}

test "a lead closes a question early, and it can't be reopened" with test_tabs {
  play(() => {
    office = staffed()
    id = ask(office.lee)
    lee = office.lee.open_tab("/questions/{id}")
    lee.click("Close now")
    lee.click("End it")
    expect lee.is_visible("Waiting for the weather") and not lee.is_visible("Edit")
    expect say(office.ann, id, 30) fails e and e.message.contains("are final")

    closed = Terms { wording: snow, cutoff: office.lee.send(Server.room.get(id)).cutoff }
    expect office.lee.send(Server.questions.amend(id, Edit.of(closed, as_asked))) fails e
      and e.message.contains("can't be changed or reopened")
    expect office.lee.send(Server.questions.close(id)) fails e and e.kind is :invalid
  })
}

test "a cutoff can't be moved into the past, and a forecaster can't change or close a question" {
  play(() => {
    office = staffed()
    id = ask(office.lee)
    backdating =
      Server.questions.amend(id, Edit.of(as_asked, Terms { ..as_asked, cutoff: hour(0) }))
    expect office.lee.send(backdating) fails e and e.message.contains("has already passed")
    expect office.ann.send(backdating) fails e and e.kind is :forbidden
    expect office.ann.send(Server.questions.close(id)) fails e and e.kind is :forbidden
  })
}

// ## Outcomes

test "a lead records the outcome and then corrects it, and both records show" with test_tabs {
  play(() => {
    office = staffed()
    id = ask(office.lee)
    scenarios.wait(4h)
    lee = office.lee.open_tab("/questions/{id}")
    lee.click("Record the outcome")
    lee.click("It happened")
    lee.type("What was observed", "2 cm at the gauge.")
    lee.click("Record it")
    lee.click("Correct the outcome")
    lee.click("It didn't happen")
    lee.type("What was observed", "That was the wrong gauge.")
    lee.click("Record it")

    ann = office.ann.open_tab("/questions/{id}")
    expect ann.texts(css(".timing .badge")) == ["It didn't happen"]
    expect ann.has_text(css(".timing"), "Closed Mon, Mar 1, 12:00")
    expect ann.texts(css(".verdict p")) == ["That was the wrong gauge."]
    expect ann.texts(css(".verdict del")) == ["It happened. 2 cm at the gauge."]
  })
}

test "an outcome that arrives early ends the forecasting, even if the clock is set back" {
  play(() => {
    office = staffed()
    id = ask(office.lee)
    say(office.ann, id, 30)
    _ = post(office.bo, id, "Look out of the window.")
    scenarios.wait(1h)
    settle(office.lee, id, :yes)
    expect office.ann.send(Server.room.get(id)).cutoff < hour(2)
    scenarios.move_clock(each(0s, -30m))
    expect revise(office.ann, id, 100, crediting: 1) fails e and e.message.contains("are final")
    expect say(office.cy, id, 100) fails e and e.message.contains("are final")
  })
}

test "only a lead records an outcome" with test_tabs {
  play(() => {
    office = staffed()
    id = ask(office.lee)
    expect not office.ann.open_tab("/questions/{id}").is_visible("Record the outcome")
    expect settle(office.ann, id, :yes) fails e and e.kind is :forbidden
  })
}

test "a lead can't overrule a record that they haven't seen, or repeat one" {
  play(() => {
    office = staffed()
    (id, di) = (ask(office.lee), invited("Di", :lead).0)
    settle(office.lee, id, :yes)
    expect di.send(Server.questions.settle(id, Seen.of(0), :no, "")) fails e
      and e.message.contains("Another outcome has just been recorded.")
    expect settle(di, id, :yes) fails e and e.message == "That's already what the record says."
  })
}

// ## When the answer became known

test "a time has to be between the posing and now, and goes with a yes or a no" {
  play(() => {
    office = staffed()
    id = ask(office.lee)
    scenarios.wait(1h)
    before = office.ann.send(Server.room.get(id))
    expect settle(office.lee, id, :yes, known_at: before.asked_at - 1ms) fails e
      and e.message == "That's before the question was posed. Choose a later time."
    expect settle(office.lee, id, :no, known_at: hour(1) + 1m) fails e
      and e.message == "That's in the future. Choose an earlier time."
    expect settle(office.lee, id, :called_off, known_at: hour(1)) fails e
      and e.message == "A question that's called off has no answer. Clear the time."
    expect settle(office.ann, id, :yes, known_at: hour(1)) fails e and e.kind is :forbidden
    expect office.ann.send(Server.room.get(id)) == before

    settle(office.lee, id, :yes, known_at: before.asked_at)
    expect office.ann.send(Server.room.get(id)).verdicts[0].known_at == before.asked_at
  })
}

test "adding, changing or clearing the time is a correction, and it may be after the cutoff" {
  play(() => {
    office = staffed()
    id = ask(office.lee)
    scenarios.wait(5h)
    times: List<Moment?> = [none, hour(1), hour(4), none]
    for time in times {
      settle(office.lee, id, :yes, known_at: time)
      expect settle(office.lee, id, :yes, known_at: time) fails e
        and e.message == "That's already what the record says."
    }

    page = office.ann.send(Server.room.get(id))
    expect page.verdicts.map(it => it.known_at) == times and page.cutoff == hour(3)
  })
}
