// The chart of everyone's path, as a question's screen draws it.
import test_tabs { BrowserTab, css }
import server/scenarios { wait }
import ./main { play }
import ./office {
  Story, debated, hour, morning_after, revise, settle, snowy_night, staffed, three_posts, tuesday,
  wait_until,
}
import ./questions
import ./room

with scenarios, test_tabs

// The corners of the nth forecaster's line, to the nearest whole x, and with y as a percentage.
fn corners(tab: BrowserTab, nth: Int, part: Str = "") -> List<(Int, Int)> {
  points = tab.attribute(css(".series-{nth} polyline{part}"), "points") else ""
  points.split(' ').list().map(point => {
    (x, y) = point.cut(',')
    ((x.to_float() else -1.0).round().to_int_clamped(-1, 101), 100 - (y?.to_int() else -1))
  })
}

fn style_of(tab: BrowserTab, target: Str) -> Text { tab.attribute(target, "style") else "" }

test "the chart draws each path in steps, up to the cutoff, with a circle for each revision" {
  play(() => {
    office = staffed()
    id = debated(office, cutoff: hour(4))
    wait(9h)
    tab = office.ann.open_tab("/questions/{id}")
    expect corners(tab, 1) == [(0, 30), (25, 30), (25, 80), (50, 80), (50, 55), (100, 55)]
    expect corners(tab, 2) == [(0, 70), (25, 70), (25, 60), (100, 60)]
    expect tab.texts(css(".line-label")) == ["55% Ann", "60% Bo", "30% Cy"]
    expect tab.texts(css(".dot")) == ["2", "3", "1", "1", "2"]
    expect tab.texts(css(".tick")).map(label => label.first_bytes(2)) == ["10", "11", "12", "1:"]

    dot = "Cy's #3 moved Ann from 80% to 55%"
    expect style_of(tab, dot).contains("bottom: 55%") and style_of(tab, dot).contains("left: 50")
    expect style_of(tab, css(".series-1 .start")).contains("bottom: 30%")
    expect style_of(tab, css(".spread b")).contains("left: 55%")
    tab.click(dot)
    expect tab.address().ends_with("#post-3")
  })
}

test "while a question is open, the chart runs up to now" {
  play(() => {
    office = staffed()
    id = debated(office, cutoff: hour(99))
    wait(3h)
    tab = office.ann.open_tab("/questions/{id}")
    expect corners(tab, 2) == [(0, 70), (20, 70), (20, 60), (100, 60)]
  })
}

test "the moves can be spaced evenly, and one forecaster singled out" {
  play(() => {
    office = staffed()
    tab = office.ann.open_tab("/questions/{debated(office)}")
    tab.click("Move by move")
    expect corners(tab, 3) == [(0, 20), (50, 20), (50, 35), (83, 35), (83, 30), (100, 30)]
    tab.click("60% Bo")
    expect tab.texts(css(".faded .line-label")) == ["55% Ann", "30% Cy"]
    tab.click("60% Bo")
    expect tab.count(css(".faded")) == 0
  })
}

test "a shared move is one step of the chart, and a short one has its circles side by side" {
  play(() => {
    office = staffed()
    id = three_posts(office)
    revise(office.ann, id, 60, crediting: 1, second: 2)
    wait(1h)
    revise(office.ann, id, 64, crediting: 3, second: 1)
    tab = office.ann.open_tab("/questions/{id}")
    tab.click("Move by move")
    expect corners(tab, 1) == [
      (0, 30), (33, 30), (33, 45), (33, 45), (33, 60), (67, 60), (67, 62), (67, 62), (67, 64),
      (100, 64),
    ]

    expect tab.texts(css(".dot")) == ["1", "2", "3", "1"] and tab.texts(css(".beside")) == ["3"]
  })
}

test "the chart marks the truth, once it's known" {
  play(() => {
    office = staffed()
    id = debated(office)
    expect not office.ann.open_tab("/questions/{id}").is_visible("What happened")
    settle(office.lee, id, :no)
    expect office.ann.open_tab("/questions/{id}").texts(css(".truth span")) == ["0%"]
  })
}

// ## Hindsight

// An element's x, to the nearest whole number.
fn left_of(tab: BrowserTab, selector: Str) -> Int {
  after = style_of(tab, css(selector)).cut_text("left: ").1 else ""
  (after.cut('%').0.to_float() else -1.0).round().to_int_clamped(-1, 101)
}

test "both views mark when the answer became known, and draw hindsight apart" {
  play(() => {
    Story { office, id, .. } = morning_after()
    settle(office.lee, id, :yes, known_at: tuesday(3h))
    tab = office.ann.open_tab("/questions/{id}")

    // That's 17 hours into the 22 from the first numbers to the outcome.
    expect left_of(tab, ".known-mark") == 77
    expect tab.has_text(css(".known-label"), "Answer known Tue, Mar 2, 3:00")
    expect corners(tab, 1, part: ":not(.hindsight)") == [(0, 30), (9, 30), (9, 50), (78, 50)]
    expect corners(tab, 1, part: ".hindsight") == [(78, 50), (78, 100), (100, 100)]
    expect tab.count(css(".series-4 polyline:not(.hindsight)")) == 0
    expect tab.texts(css(".dot:not(.hindsight)")) == ["1", "1"]
    expect tab.texts(css(".dot.hindsight")) == ["2", "2", "1", "2"]
    expect tab.name_of(css(".start.hindsight")) == "Di began at 90% in hindsight"
    expect tab.name_of(css(".series-2 .dot")) == "Cy's #2 moved Bo from 60% to 100% in hindsight"
    expect tab.texts(css(".series-1 .line-label")) == ["100% Ann hindsight"]

    // It's between the second and third of six moves.
    tab.click("Move by move")
    expect left_of(tab, ".known-mark") == 36
    expect corners(tab, 1, part: ".hindsight") == [(43, 50), (43, 100), (100, 100)]
  })
}

test "a time before every number is on the chart, with all ten numbers after it" {
  play(() => {
    Story { office, id, .. } = morning_after()
    settle(office.lee, id, :yes, known_at: office.lee.send(Server.room.get(id)).asked_at)
    tab = office.ann.open_tab("/questions/{id}")
    expect tab.count(css(".start.hindsight, .dot.hindsight")) == 10
    expect (left_of(tab, ".known-mark"), left_of(tab, ".series-1 .start")) == (0, 4)
    tab.click("Move by move")
    expect (left_of(tab, ".known-mark"), left_of(tab, ".series-1 .start")) == (7, 11)
  })
}

test "the chart stretches to a time soon after the cutoff, and puts a distant one at its edge" {
  play(() => {
    Story { office, id, .. } = snowy_night()
    wait_until(tuesday(4h))
    office.lee.send(Server.questions.close(id))
    wait_until(tuesday(23h))
    settle(office.lee, id, :yes, known_at: tuesday(6h))
    tab = office.ann.open_tab("/questions/{id}")
    expect left_of(tab, ".known-mark") == 100 and corners(tab, 1)[1] == (10, 30)
    expect not tab.has_text(css(".known-label"), "after the chart ends")

    settle(office.lee, id, :yes, known_at: tuesday(23h))
    tab.reload()
    expect left_of(tab, ".known-mark") == 100 and corners(tab, 1)[1] == (11, 30)
    expect tab.has_text(css(".known-label"), "after the chart ends")
  })
}
