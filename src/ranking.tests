import test_tabs { BrowserTab, css }
import server/scenarios { becomes_true }
import ./main { play }
import ../share/terms { Percent }
import ./office { ask, debated, post, revise, say, settle, staffed }

with scenarios, test_tabs

fn ranked(tab: BrowserTab, part: Str) -> List<Text> { tab.texts(css(".ranking {part}")) }

test "once the snow arrives, posts are ranked and each forecaster's credits add up" {
  play(() => {
    office = staffed()
    id = debated(office)
    tab = office.cy.open_tab("/questions/{id}")
    expect tab.count(css(".points")) == 0
    settle(office.lee, id, :yes)
    expect becomes_true(5s, () => ranked(tab, "small") == ["Bo · #2", "Ann · #1", "Cy · #3"])
    expect ranked(tab, ".place") == ["1", "2", "3"]
      and ranked(tab, ".points") == ["+45", "+5", "−25"]
    expect tab.is_visible("1 other post moved nobody.")

    expect tab.name_of(css(".winner .pull")) == "50 toward the truth, 5 away"
    expect tab.attribute(css(".winner .pull .away"), "style") is some(style)
      and style.contains("10%")
    expect tab.texts(css("#post-1 .moves .points")) == ["−10", "+15"]
    expect tab.texts(css(".ledger tbody td")) == [
      "Ann", "30%", "55%", "#2 Bo +50 #3 Cy −25", "+25",
      "Cy", "20%", "30%", "#1 Ann +15 #2 Bo −5", "+10",
      "Bo", "70%", "60%", "#1 Ann −10", "−10",
    ]
  })
}

test "correcting the outcome turns the ranking round, and calling it off scores nothing" {
  play(() => {
    office = staffed()
    id = debated(office)
    settle(office.lee, id, :yes)
    settle(office.lee, id, :no)
    tab = office.cy.open_tab("/questions/{id}")
    expect ranked(tab, "small") == ["Cy · #3", "Ann · #1", "Bo · #2"]
    expect ranked(tab, ".points") == ["+25", "−5", "−45"]
    settle(office.lee, id, :called_off)
    expect becomes_true(5s, () => tab.count(css(".points")) == 0)
  })
}

test "posts that tie share a place, and one that only misled isn't shown as a winner" {
  play(() => {
    office = staffed()
    id = ask(office.lee)
    say(office.ann, id, 30)
    revise(office.ann, id, 40, crediting: post(office.bo, id, "Colder."))
    revise(office.ann, id, 50, crediting: post(office.cy, id, "Wetter."))
    settle(office.lee, id, :no)
    tab = office.cy.open_tab("/questions/{id}")
    expect ranked(tab, ".place") == ["1", "1"] and tab.count(css(".winner")) == 0
  })
}

test "a question that nobody answered can still be settled" {
  play(() => {
    office = staffed()
    id = ask(office.lee)
    settle(office.lee, id, :yes)
    tab = office.cy.open_tab("/questions/{id}")
    expect tab.is_visible("Nobody changed their number, so no post has any credit.")
    expect tab.is_visible("Nobody gave a number.")
  })
}

test "a long ranking shows its best five posts, and a button shows the rest" {
  play(() => {
    office = staffed()
    (id, count) = (ask(office.lee), each(5, 7))
    say(office.ann, id, 0)
    for percent in [4, 5, 12, 14, 20, 23, 28][..count] {
      revise(office.ann, id, Percent(percent), crediting: post(office.bo, id, "Colder still."))
    }

    settle(office.lee, id, :yes)
    tab = office.cy.open_tab("/questions/{id}")
    if count == 5 {
      expect ranked(tab, ".points") == ["+7", "+6", "+4", "+2", "+1"]
      expect tab.count(css("button"), showing: "Show") == 0
      return
    }

    expect ranked(tab, ".points") == ["+7", "+6", "+5", "+4", "+3"]
    expect tab.texts(css(".show-all:not(.ghost, .plain, .link)")) == ["Show all 7 posts"]
    tab.click("Show all 7 posts")
    expect ranked(tab, ".points") == ["+7", "+6", "+5", "+4", "+3", "+2", "+1"]
    tab.click("Show only the first 5")
    expect ranked(tab, ".points").size == 5
  })
}
