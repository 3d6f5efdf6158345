import test_tabs { css }
import server/scenarios { anonymous }
import ./main { play }
import ./office { ask, hour, snow, staffed }

with scenarios

test "a lead poses a question, and it appears on a forecaster's board" with test_tabs {
  play(() => {
    office = staffed()
    (lee, ann) = (office.lee.open_tab("/"), office.ann.open_tab("/"))
    expect ann.is_visible("No question is open right now.")
    lee.click("Pose a question")
    lee.type("Question", "Snow by Friday?")
    lee.type("Cutoff", "2027-02-28T12:00")
    lee.click("Put it on the board")
    expect lee.is_visible("That time has already passed. Choose a later one.")
    lee.type("Cutoff", "2027-03-04T12:00")
    lee.click("Put it on the board")
    expect scenarios.becomes_true(5s, () => ann.texts(css("h3")) == ["Snow by Friday?"])
  })
}

test "only a lead can pose a question" with test_tabs {
  play(() => {
    office = staffed()
    asking = Server.questions.ask(snow, hour(3), true)
    expect office.ann.send(asking) fails e and e.kind is :forbidden
    expect anonymous().send(asking) fails e and e.kind is :signed_out
    expect not office.ann.open_tab("/").is_visible("Pose a question")
    expect office.ann.open_tab("/ask").is_visible("Only a shift lead can pose a question.")
  })
}

test "a cutoff with a mistyped year is refused" {
  play(() => {
    expect ask(staffed().lee, cutoff: hour(24 * 367)) fails e
      and e.message == "Choose a cutoff within the next year."
  })
}
