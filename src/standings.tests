import test_tabs { BrowserTab, css }
import server/scenarios { wait }
import ../share/terms { Outcome }
import ./main { play }
import ./office { Office, ask, debated, post, rename, revise, say, settle, signed_in, staffed }

with scenarios, test_tabs

// The snow arrives, and the fog doesn't. On the fog, Lee's post moves Ann from 90% to 20%.
fn settle_snow_and_fog(office: Office) {
  settle(office.lee, debated(office), :yes)
  fog = ask(office.lee, title: "Fog?")
  say(office.ann, fog, 90)
  revise(office.ann, fog, 20, crediting: post(office.lee, fog, "Too much wind."))
  settle(office.lee, fog, :no)
}

fn column(tab: BrowserTab, nth: Int) -> List<Text> {
  tab.texts(css(".standings tbody td:nth-child({nth})"))
}

fn names(tab: BrowserTab, within: Str) -> List<Text> {
  tab.texts(css("{within} .person > :last-child"))
}

test "the standings add up each author's points, and score each forecaster's own numbers" {
  play(() => {
    office = staffed()
    settle_snow_and_fog(office)
    tab = office.ann.open_tab("/standings")
    expect names(tab, ".standings") == ["Lee", "Bo", "Ann", "Cy"]
    expect tab.texts(css(".standings .place")) == ["1", "2", "3", "4"]
    expect column(tab, 3) == ["+70", "+45", "+5", "−25"]
    expect column(tab, 4) == ["0", "−10", "+95", "+10"]
    expect column(tab, 5) == ["0", "1", "2", "1"]

    // Ann's first numbers missed by 70 and 90 points, and her last by 45 and 20.
    expect column(tab, 6) == ["–", "0.090", "0.650", "0.640"]
    expect column(tab, 7) == ["–", "0.160", "0.121", "0.490"]
    expect tab.name_of(css(".standings tbody tr:nth-child(3) .pull"))
      == "15 toward the truth, 10 away"
  })
}

test "the standings list the posts that helped most, who moved you, and whom you moved" {
  play(() => {
    office = staffed()
    settle_snow_and_fog(office)
    tab = office.ann.open_tab("/standings")
    expect tab.texts(css(".ranking small"))
      == ["Lee · Fog?", "Bo · Snow by Friday?", "Ann · Snow by Friday?"]
    expect tab.texts(css(".ranking .place")) == ["1", "2", "3"]
    expect names(tab, "#moved-me") == ["Lee", "Bo", "Cy"]
    expect tab.texts(css("#moved-me .points")) == ["+70", "+50", "−25"]
    expect names(tab, "#moved-by-me") == ["Cy", "Bo"]
    expect tab.texts(css("#moved-by-me .points")) == ["+15", "−10"]
  })
}

test "a forecaster's figures take in every question that they answered" {
  play(() => {
    office = staffed()
    for (first, last, outcome) in [
      (50, 60, Outcome.yes),
      (50, 70, :no),
      (20, 50, :yes),
      (80, 0, :no),
      (0, 90, :called_off),
    ] {
      id = ask(office.lee)
      say(office.ann, id, Percent(first))
      revise(office.ann, id, Percent(last), crediting: post(office.bo, id, "Think again."))
      settle(office.lee, id, outcome)
    }

    // She gained 10, lost 20, and gained 30 and 80. Her first numbers missed by 50, 50, 80 and 80,
    // and her last by 40, 70, 50 and 0.
    tab = office.ann.open_tab("/standings")
    expect names(tab, ".standings") == ["Bo", "Ann"]
    expect column(tab, 3) == ["+100", "0"] and column(tab, 4) == ["0", "+100"]
    expect column(tab, 5) == ["0", "4"]
    expect column(tab, 6) == ["–", "0.445"] and column(tab, 7) == ["–", "0.225"]
  })
}

test "people who tie are listed by the character codes of their names" {
  play(() => {
    office = staffed()
    rename(office.ann, "Émile")
    rename(office.bo, "de Vries")
    rename(office.cy, "Zoe")
    id = ask(office.lee)
    for person in [copy office.ann, copy office.bo, copy office.cy] { say(person, id, 30) }
    settle(office.lee, id, :yes)
    expect names(office.lee.open_tab("/standings"), ".standings") == ["Zoe", "de Vries", "Émile"]
  })
}

test "only the five best posts are listed" {
  play(() => {
    office = staffed()
    id = ask(office.lee)
    say(office.ann, id, 0)
    for percent in [1, 3, 6, 10, 15, 21] {
      revise(office.ann, id, percent, crediting: post(office.bo, id, "Colder still."))
    }

    settle(office.lee, id, :yes)
    best = office.ann.send(Server.standings.get(:year)).best_posts
    expect best.map(it => it.net) == [6, 5, 4, 3, 2]
  })
}

test "a question that's open or was called off counts for nothing" {
  play(() => {
    office = staffed()
    id = debated(office)
    expect office.ann.send(Server.standings.get(:all_time)).people.is_empty()
    settle(office.lee, id, :called_off)
    tab = office.ann.open_tab("/standings")
    expect tab.is_visible("There will be standings once the weather has answered a question.")
    expect tab.has_text(css("main header"), "over 0 scored questions")
  })
}

test "a period leaves out what was settled before it began" {
  play(() => {
    settle_snow_and_fog(staffed())
    scenarios.move_clock(24h * 29)
    expect signed_in("Ann").send(Server.standings.get(:month)).question_count == 2
    scenarios.move_clock(24h * 2)
    tab = signed_in("Ann").open_tab("/standings")
    expect tab.has_text(css("main header"), "over 2 scored questions")
    tab.click("30 days")
    expect tab.has_text(css("main header"), "over 0 scored questions")
  })
}
