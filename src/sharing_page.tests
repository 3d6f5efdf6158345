// How the page offers a second post, and shows a move that two posts share.
import test_tabs { BrowserTab, css }
import server/scenarios { becomes_true, wait }
import ./main { play }
import ./office { Office, credits, one_post, post, revise, shared_twice, staffed, three_posts }

with scenarios, test_tabs

const first = "The post that moved you"
const second = "A second post (optional)"

// Ann's screen, with the dialog filled in.
fn revising(office: Office, id: Str, percent: Int, posts: (Int, Int)) -> BrowserTab {
  tab = office.ann.open_tab("/questions/{id}")
  tab.click("Revise my number")
  tab.type("Your new number", "{percent}")
  tab.type(first, "{posts.0}")
  tab.type(second, "{posts.1}")
  tab
}

fn previews(tab: BrowserTab) -> List<Text> { tab.texts(css("dialog p[role=status]")) }

test "the dialog shows both posts and what each will get, and then each post shows its half" {
  play(() => {
    office = staffed()
    tab = revising(office, three_posts(office), 60, (1, 2))
    expect tab.texts(css("dialog blockquote"))
      == ["The new run is colder.", "That means snow in the valley."]
    expect previews(tab) == [
      "Bo's post will be credited with moving you up 15 points.",
      "Cy's post will be credited with moving you up 15 points.",
    ]

    tab.click("Move my number")
    expect tab.is_visible("Your number has moved, and the two posts share the credit.")
    expect tab.texts(css("#post-1 .moves li")) == ["Ann 30% → 45%"]
    expect tab.texts(css("#post-2 .moves li")) == ["Ann 45% → 60%"]
  })
}

test "the dialog says which post gets an odd point, and promises nothing for a single one" {
  play(() => {
    office = staffed()
    id = three_posts(office)
    tab = revising(office, id, 29, (2, 1))
    expect previews(tab).all(it => it.ends_with("with half of a move of 2 points or more."))
    tab.click("Move my number")
    expect tab.has_text(css("dialog"), "Two posts can't share a single point.")

    tab.type("Your new number", "27")
    expect previews(tab) == [
      "Cy's post will be credited with moving you down 2 points.",
      "Bo's post will be credited with moving you down 1 point.",
    ]

    tab.click("Move my number")
    expect credits(office, id) == [(1, 28, 27), (2, 30, 28)]
  })
}

test "naming one post twice is refused, and the dialog keeps what was entered" {
  play(() => {
    office = staffed()
    id = three_posts(office)
    tab = revising(office, id, 60, (1, 1))
    expect not tab.has_text(css("dialog"), "will be credited")
    tab.click("Move my number")
    expect tab.has_text(css("dialog"), "You've named one post twice.")
    expect tab.texts(css(".my-number .big-number")) == ["30%"] and credits(office, id).is_empty()
    expect (tab.value("Your new number"), tab.value(first), tab.value(second)) == ("60", "1", "1")

    tab.type(second, "")
    expect previews(tab) == ["Bo's post will be credited with moving you up 30 points."]
    tab.click("Move my number")
    expect tab.texts(css("#post-1 .moves li")) == ["Ann 30% → 60%"]
    expect credits(office, id) == [(1, 30, 60)]
  })
}

test "a second post isn't sent without a first" {
  play(() => {
    office = staffed()
    id = three_posts(office)
    tab = revising(office, id, 60, (1, 2))
    tab.type(first, "")
    tab.click("Move my number")
    expect tab.count(css("dialog .field-error")) == 1 and credits(office, id).is_empty()
  })
}

test "the second post starts empty every time, and a shared move can be followed by another" {
  play(() => {
    office = staffed()
    id = three_posts(office)
    tab = revising(office, id, 60, (1, 2))
    tab.click(each("Move my number", "Cancel"))
    tab.click("This moved me: #3")
    expect tab.value(first) == "3" and tab.value(second) == ""
    tab.type("Your new number", "80")
    tab.click("Move my number")
    expect tab.texts(css(".my-number .big-number")) == ["80%"]
  })
}

test "a second post is offered once there are two that you could name" {
  play(() => {
    office = staffed()
    id = one_post(office)
    _ = post(office.ann, id, "Too warm.")
    tab = office.ann.open_tab("/questions/{id}")
    tab.click("Revise my number")
    expect tab.count(css("dialog select")) == 1
    tab.type("Your new number", "60")
    tab.type(first, "1")
    tab.click("Move my number")
    expect credits(office, id) == [(1, 30, 60)]

    tab.click("Revise my number")
    _ = post(office.cy, id, "That means snow in the valley.")
    expect becomes_true(5s, () => tab.is_visible(second))
    expect tab.value(second) == ""
    expect tab.texts(css("[name=second_post_number] option")).map(it => it.first_bytes(6))
      == ["No sec", "#1 Bo:", "#3 Cy:"]
  })
}

test "a shared move from a screen that's behind is stopped, and its halves are worked out again" {
  play(() => {
    office = staffed()
    id = three_posts(office)
    tab = revising(office, id, 60, (1, 2))
    tab.set_network(:late_request(2s))
    tab.click("Move my number")
    revise(office.ann, id, 80, crediting: 3, second: 2)
    expect becomes_true(9s, () => tab.has_text(css("dialog"), "You've changed your number since."))
    tab.set_network(:ok)
    expect previews(tab).count(it => it.ends_with("moving you down 10 points.")) == 2
    expect credits(office, id) == [(2, 55, 80), (3, 30, 55)]
  })
}

// ## Once it's saved

test "your card and the chart name both posts, and the office counts one revision" {
  play(() => {
    office = staffed()
    id = three_posts(office)
    revise(office.ann, id, 60, crediting: 1, second: 2)
    tab = office.ann.open_tab("/questions/{id}")
    expect tab.texts(css(".my-number dt")) == ["You began at", "#1 Bo", "#2 Cy"]
    expect tab.texts(css(".my-number dd")) == ["30%", "→ 45%", "→ 60%"]
    expect tab.texts(css(".office-numbers dd")) == ["30%", "20–60%", "3", "1"]
    expect tab.texts(css(".dot")) == ["1", "2"]
    expect tab.is_visible("Bo's #1 moved Ann from 30% to 45%")
    expect tab.is_visible("Cy's #2 moved Ann from 45% to 60%")
    expect tab.texts(css(".line-label")) == ["60% Ann", "60% Bo", "20% Cy"]
  })
}

test "a colleague who is watching never sees the halfway point as a number" {
  play(() => {
    office = staffed()
    id = three_posts(office)
    bo = office.bo.open_tab("/questions/{id}")
    tab = revising(office, id, 60, (1, 2))
    var medians = Set.of(bo.texts(css(".office-numbers .big-number")))
    tab.set_network(:late_request(100ms))
    tab.click("Move my number")
    for _ in 0..200 {
      for median in bo.texts(css(".office-numbers .big-number")) { medians.add(median) }
      wait(10ms)
    }

    expect medians == Set.of<Text>(["30%", "60%"])
    _ = post(office.ann, id, "I'm persuaded.")
    expect becomes_true(5s, () => bo.texts(css("#post-4 .badge")) == ["at 60%"])
    expect office.ann.open_tab("/").texts(css(".cards dd")) == ["60%", "60%"]
  })
}

test "the ledger has each half, and the last number to count beside the very last" {
  play(() => {
    office = staffed()
    tab = office.ann.open_tab("/questions/{shared_twice(office)}")
    expect tab.texts(css(".ranking small")) == ["Bo · #1", "Cy · #2"]
    expect tab.texts(css(".ranking .place, .ranking .points")) == ["1", "+15", "1", "+15"]
    expect tab.texts(css(".office-numbers .big-number")) == ["60%"]
    expect tab.texts(css(".office-numbers dd")) == ["30%", "20–60%", "3", "1", "1"]
    expect tab.texts(css(".ledger tbody td"))[..7] == [
      "Ann",
      "30%",
      "60%",
      "100% hindsight",
      "#1 Bo +15 #2 Cy +15 #2 Cy +20 hindsight #3 Bo +20 hindsight",
      "+30",
      "+40",
    ]
  })
}
