import test_tabs { css }
import server/scenarios { wait }
import ./main { play }
import ./office { ask, debated, hour, post, revise, say, settle, staffed }

with scenarios, test_tabs

test "open questions come by cutoff, and each says where you stand and what's new" {
  play(() => {
    office = staffed()
    snow = debated(office, cutoff: hour(9))
    say(office.ann, ask(office.lee, title: "Fog?", cutoff: hour(5), is_blind: true), 15)
    _ = ask(office.lee, title: "Hail?", cutoff: hour(7))
    wait(1m)
    _ = post(office.bo, snow, "I stand by it.")
    _ = post(office.cy, snow, "So do I.")

    tab = office.bo.open_tab("/")
    expect tab.texts(css("#open h3")) == ["Fog?", "Hail?", "Snow by Friday?"]
    expect tab.texts(css("#open dd")) == ["–", "–", "55%", "60%"]
    expect tab.count(css(".sealed")) == 1
    expect tab.texts(css("#open footer small"))
      == ["1 forecaster", "0 forecasters · 0 posts", "3 forecasters · 6 posts"]
    expect tab.texts(css("#open footer .badge"))
      == ["Needs your number", "Needs your number", "1 post since your number"]
  })
}

test "a question moves along the board at its cutoff, and again when it's settled" {
  play(() => {
    office = staffed()
    id = debated(office)
    wait(58m)
    tab = office.cy.open_tab("/")
    expect tab.count(css("#open h3")) == 1
    wait(2m)
    expect tab.count(css("#open h3")) == 0 and tab.texts(css("#waiting h3")) == ["Snow by Friday?"]
    settle(office.lee, id, :yes)
    wait(5s)
    expect tab.count(css("#waiting h3")) == 0
    expect tab.texts(css(".settled .timing span"))
      == ["It happened", "The office said 55%.", "You said 30%."]
    expect tab.texts(css(".best-post > *")) == ["Not once it starts to fall.", "Bo moved us +45"]
  })
}

test "the board has the five newest outcomes, and the archive has them all" {
  play(() => {
    office = staffed()
    settle(office.lee, debated(office), :no)
    for title in ["Fog?", "Hail?", "Ice?", "Gales?", "Thunder?"] {
      wait(1m)
      settle(office.lee, ask(office.lee, title: title), :called_off)
    }

    tab = office.ann.open_tab("/")
    expect tab.texts(css(".settled h3")) == ["Thunder?", "Gales?", "Ice?", "Hail?", "Fog?"]
    tab.click("See them all")
    expect tab.count(css("tbody tr")) == 6
    expect tab.texts(css("tbody tr:last-child td"))
      == ["Snow by Friday?", "Mar 1, 2027", "It didn't happen", "55%", "55%", "Cy", "+25"]
  })
}

test "a correction doesn't bring an old question back to the top, and a misleading post isn't praised" {
  play(() => {
    office = staffed()
    (fog, hail) = (ask(office.lee, title: "Fog?"), ask(office.lee, title: "Hail?"))
    say(office.ann, fog, 30)
    revise(office.ann, fog, 60, crediting: post(office.bo, fog, "The wind will drop."))
    for (id, outcome) in [(fog, Outcome.yes), (hail, Outcome.no), (fog, Outcome.no)] {
      wait(1m)
      settle(office.lee, id, outcome)
    }

    tab = office.ann.open_tab("/")
    expect tab.texts(css(".settled h3")) == ["Hail?", "Fog?"] and tab.count(css(".best-post")) == 0
  })
}

test "a search of the archive finds just the questions that match, with the newest first" {
  play(() => {
    office = staffed()
    for (title, outcome) in [
      ("Snow by Friday?", Outcome.yes),
      ("Fog at dawn?", :no),
      ("Freezing fog?", :called_off),
    ] {
      wait(1m)
      settle(office.lee, ask(office.lee, title: Title(title)), outcome)
    }

    tab = office.ann.open_tab("/archive")
    tab.type(css("input[type=search]"), "fog")
    wait(1s)
    expect tab.texts(css(".row-link")) == ["Freezing fog?", "Fog at dawn?"]
  })
}

test "a new office's archive says that it's empty" {
  play(() => {
    expect staffed().ann.open_tab("/archive").is_visible("No question has been settled yet.")
  })
}
