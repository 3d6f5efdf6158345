// A blind start binds the lead who posed the question, like anyone else.
import test_tabs { BrowserTab, css }
import server/backend { fake_user }
import server/scenarios
import ./main { play }
import ./office { ask, hour, post, revise, room_of, say, settle, staffed }
import ./question { Question }
import ./saved_office { office_with, revise_as, room_in, say_as, snow_question }

with scenarios, test_tabs

// Whether the screen has Bo's number, and whether it has his post.
fn shows(tab: BrowserTab) -> (Bool, Bool) {
  (tab.screen().contains("80%"), tab.screen().contains("Plenty cold."))
}

test "the lead who posed it sees only the headcount, and can't post, until they give a number" {
  play(() => {
    office = staffed()
    id = ask(office.lee, is_blind: true)
    say(office.bo, id, 80)
    _ = post(office.bo, id, "Plenty cold.")
    tab = office.lee.open_tab("/")
    expect tab.texts(css("#open footer small")) == ["1 forecaster"] and shows(tab) == (false, false)
    tab.click("Snow by Friday?")
    expect tab.is_visible("1 forecaster is in so far.") and shows(tab) == (false, false)
    expect post(office.lee, id, "Hello?") fails e
      and e.message == "Give your first number before you join the argument."

    tab.type("Your first number", "40")
    tab.click("Give my number")
    expect shows(tab) == (true, true)
    revise(office.lee, id, 70, crediting: 1)
    settle(office.lee, id, :yes)
    expect room_of(office.lee, id).ranking.map(it => (it.author, it.net)) == [("Bo", 30)]
  })
}

test "with no number, they can still reword it, move its cutoff and close it" {
  play(() => {
    office = staffed()
    id = ask(office.lee, is_blind: true)
    tab = office.lee.open_tab("/questions/{id}")
    tab.click("Edit")
    tab.type("Question", "Snow by Saturday?")
    tab.click("Save")
    expect tab.texts(css("h1")) == ["Snow by Saturday?"]
    say(office.bo, id, 80)
    _ = post(office.bo, id, "Plenty cold.")

    tab.reload()
    tab.click("Edit")
    tab.type("Cutoff", "2027-03-02T12:00")
    tab.click("Save")
    expect tab.has_text(css(".timing"), "Tue, Mar 2, 12:00") and shows(tab) == (false, false)

    tab.click("Close now")
    tab.click("End it")
    expect shows(tab) == (true, true) and not tab.is_visible("Give my number")
    expect post(office.lee, id, "Thanks, all.") == 2
    expect say(office.lee, id, 80) fails e and e.message.contains("are final")
  })
}

test "with no number, they can still record the outcome while it's open" {
  play(() => {
    office = staffed()
    id = ask(office.lee, is_blind: true)
    say(office.bo, id, 80)
    _ = post(office.bo, id, "Plenty cold.")
    tab = office.lee.open_tab("/questions/{id}")
    expect shows(tab) == (false, false)
    tab.click("Record the outcome")
    tab.click("It happened")
    tab.click("Record it")
    expect tab.texts(css(".timing .badge")) == ["It happened"] and shows(tab) == (true, true)
  })
}

test "the form for posing a question says that a blind start binds you too" {
  play(() => {
    tab = staffed().lee.open_tab("/ask")
    expect tab.has_text(
      css("form"),
      "It binds you too: you can't read or post until you've given yours.",
    )
  })
}

test "a post that they've already saved doesn't let them in, and can still be credited" {
  var db = office_with(
    question: Question { ..snow_question, is_blind: true },
    authors: ["lee"],
    was_in_time: none,
  )
  say_as(edit db, "ann", 30)
  revise_as(edit db, "ann", 55, crediting: 1)
  expect room_in(db).posts.map(it => (it.text, it.moves.size)) == [("Colder.", 1)]
  expect room.get(fake_user("lee"), hour(1), db, "snow").room is none
}
