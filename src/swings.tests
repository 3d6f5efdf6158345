// One forecaster can credit one post with 100 points either way, and no more. older_data.tests has
// the totals that were saved before that limit.
import test_tabs { css }
import server/scenarios
import ../share/terms { Percent }
import ./main { play }
import ./office { Office, ask, post, ranking_of, revise, room_of, say, settle, staffed }
import ./standings

// Bo writes post 1, and Cy post 2.
fn open_thread(office: Office) -> Text {
  id = ask(office.lee)
  _ = post(office.bo, id, "Plenty cold.")
  _ = post(office.cy, id, "Too warm.")
  id
}

// Ann goes from 50 to 0 to 100, which leaves post 1 at its limit.
fn swing(office: Office) -> Text {
  id = open_thread(office)
  say(office.ann, id, 50)
  revise(office.ann, id, 0, crediting: 2)
  revise(office.ann, id, 100, crediting: 1)
  id
}

fn too_far(how_far: Str) -> Text {
  "That post would then have moved you {how_far} points in all. The most for one post is 100 either way."
}

test "a move is refused if it takes a post's total past 100, and exactly 100 is allowed"
    with scenarios {
  play(() => {
    office = staffed()
    id = swing(office)
    before = room_of(office.ann, id)
    expect revise(office.ann, id, 0, crediting: 2) fails e and e.message == too_far("down 150")
    expect revise(office.ann, id, 49, crediting: 2) fails e and e.message == too_far("down 101")
    expect room_of(office.ann, id) == before and before.forecasters[0].last == 100
    revise(office.ann, id, 50, crediting: 2)
    expect revise(office.ann, id, 51, crediting: 1) fails e and e.message == too_far("up 101")

    settle(office.lee, id, :yes)
    shown = room_of(office.ann, id)
    expect ranking_of(shown) == [(1, 100), (2, -100)] and shown.forecasters[0].net == 0
  })
}

test "the limit is for each post, and not for its author" with scenarios {
  play(() => {
    office = staffed()
    id = swing(office)
    revise(office.ann, id, 50, crediting: 2)
    revise(office.ann, id, 100, crediting: post(office.bo, id, "Colder still."))

    settle(office.lee, id, :yes)
    shown = room_of(office.ann, id)
    expect ranking_of(shown) == [(1, 100), (3, 50), (2, -100)]
    expect shown.forecasters[0].net == 50
    expect office.ann.send(Server.standings.get(:all_time)).people.map(it => (it.name, it.net))
      == [("Bo", 150), ("Ann", 0), ("Cy", -100)]
  })
}

test "moves up and down cancel out, and each forecaster has a total of their own" with scenarios {
  play(() => {
    office = staffed()
    id = open_thread(office)
    say(office.ann, id, 0)
    for percent in [Percent(100), 0, 100] { revise(office.ann, id, percent, crediting: 1) }
    say(office.cy, id, 20)
    revise(office.cy, id, 90, crediting: 1)

    settle(office.lee, id, :yes)
    expect room_of(office.ann, id).ranking.map(it => (it.number, it.toward, it.away, it.net))
      == [(1, 270, 100, 170)]
  })
}

test "the dialog says why a move is too far, and keeps what was typed" with scenarios, test_tabs {
  play(() => {
    office = staffed()
    id = swing(office)
    tab = office.ann.open_tab("/questions/{id}")
    tab.click("This moved me: #2")
    tab.type("Your new number", "49")
    tab.click("Move my number")
    expect tab.has_text(css("dialog"), too_far("down 101"))
    expect tab.value("Your new number") == "49" and tab.value("The post that moved you") == "2"
    expect room_of(office.ann, id).forecasters[0].last == 100

    tab.type("The post that moved you", "1")
    tab.click("Move my number")
    expect tab.count(css("dialog")) == 0
    expect tab.texts(css("#post-1 .moves li")) == ["Ann 0% → 100%", "Ann 100% → 49%"]
  })
}

test "a shared move is refused whole if either half takes its post past 100" with scenarios {
  play(() => {
    office = staffed()
    id = swing(office)
    revise(office.ann, id, 50, crediting: post(office.bo, id, "Less sure now."))
    before = room_of(office.ann, id)
    past_the_limit = "Post #1 would then have moved you up 101 points in all. The most for one post is 100 either way."
    expect revise(office.ann, id, 52, crediting: 1, second: 2) fails e
      and e.message == past_the_limit
    expect revise(office.ann, id, 52, crediting: 2, second: 1) fails e
      and e.message == past_the_limit
    expect room_of(office.ann, id) == before
    revise(office.ann, id, 100, crediting: post(office.cy, id, "Cold after all."))

    // Either post would be refused the whole of this move, but each has room for its half.
    revise(office.ann, id, 0, crediting: 2, second: 3)
    settle(office.lee, id, :yes)
    expect ranking_of(room_of(office.ann, id)) == [(1, 100), (4, 50), (2, -100), (3, -100)]
  })
}
