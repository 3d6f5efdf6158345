import test_tabs { css }
import server/scenarios { anonymous, wait }
import ./main { play }
import ./office { ask, room_of, say, staffed }

with scenarios

test "a forecaster gives a first number, and sees it beside the office's median" with test_tabs {
  play(() => {
    office = staffed()
    id = ask(office.lee)
    say(office.bo, id, 10)
    say(office.cy, id, 20)
    tab = office.ann.open_tab("/")
    tab.click("Snow by Friday?")
    tab.type("Your first number", "101")
    tab.click("Give my number")
    expect tab.is_visible("Enter a whole number from 0 to 100.")
    tab.type("Your first number, on a slider", "90")
    tab.click("Give my number")
    expect tab.texts(css(".stats dd:first-of-type")) == ["20%", "90%"]
    expect not tab.is_visible("Give my number")
  })
}

test "a second first number is refused, since it would change one without crediting a post" {
  play(() => {
    office = staffed()
    id = ask(office.lee)
    say(office.ann, id, 30)
    expect say(office.ann, id, 90) fails e and e.message.contains("already given a number")
    expect room_of(office.ann, id).forecasters.map(it => it.last) == [30]
  })
}

test "a number needs an account and a question" {
  play(() => {
    office = staffed()
    expect say(anonymous(), ask(office.lee), 30) fails e and e.kind is :signed_out
    expect say(office.ann, "nothing", 30) fails e and e.message == "There's no such question."
  })
}

test "an open screen closes by itself at the cutoff, and the server refuses too" with test_tabs {
  play(() => {
    office = staffed()
    id = ask(office.lee)
    wait(2h + 58m)
    tab = office.ann.open_tab("/questions/{id}")
    expect tab.is_visible("Give my number")
    wait(2m)
    expect tab.is_visible("Waiting for the weather") and not tab.is_visible("Give my number")
    expect say(office.ann, id, 30) fails e
      and e.message == "The cutoff has passed, so the numbers are final."
  })
}
