// How a question's screen tells hindsight from what counts.
import test_tabs { BrowserTab, css }
import server/scenarios { TestClient, move_clock, wait }
import ./main { play }
import ./office {
  Story, ask, hour, morning_after, post, ranking_of, revise, room_of, say, settle, snowy_night,
  staffed, tuesday, wait_until,
}
import ./questions
import ./room

with scenarios, test_tabs

fn screen_of(reader: TestClient, id: Str) -> BrowserTab { reader.open_tab("/questions/{id}") }

// Lee has recorded a yes, and picked "It's snowing".
fn settled_story() -> Story {
  story = morning_after()
  settle(story.office.lee, story.id, :yes, known_at: room_of(story.di, story.id).posts[1].at)
  story
}

test "the ranking and the office's figures leave hindsight out, and the ledger keeps it apart" {
  play(() => {
    Story { office, id, .. } = settled_story()
    tab = screen_of(office.ann, id)
    expect tab.texts(css(".ranking small")) == ["Bo · #1"]
      and tab.texts(css(".ranking .points")) == ["+30"]
    expect tab.is_visible("1 other post has only hindsight credits.")
    expect tab.texts(css(".office-numbers .big-number")) == ["50%"]
    expect tab.texts(css(".office-numbers dd")) == ["30%", "30–60%", "3", "2", "5"]
    expect tab.name_of(css(".spread")) == "The numbers are 30%, 50%, 60%"
    expect tab.texts(css(".ledger th"))[1..] == [
      "First", "Last to count", "Very last", "Credits given", "Points that count",
      "Hindsight points",
    ]

    expect tab.texts(css(".ledger tbody td")) == [
      "Ann", "30%", "50%", "100% hindsight", "#1 Bo +20 #2 Cy +50 hindsight", "+20", "+50",
      "Cy", "20%", "30%", "80% hindsight", "#1 Bo +10 #1 Bo +50 hindsight", "+10", "+50",
      "Bo", "60%", "60%", "100% hindsight", "#2 Cy +40 hindsight", "0", "+40",
      "Di", "90% hindsight", "–", "100% hindsight", "#2 Cy +10 hindsight", "Not scored", "+10",
    ]
  })
}

test "someone whose first number is hindsight isn't scored, and nor is the move that they share" {
  play(() => {
    office = staffed()
    id = ask(office.lee)
    say(office.ann, id, 30)
    say(office.bo, id, 70)
    for author in [copy office.bo, copy office.cy, copy office.lee] {
      _ = post(author, id, "Colder.")
    }

    revise(office.ann, id, 55, crediting: 1, second: 2)
    wait(2h)
    say(office.cy, id, 81)
    revise(office.cy, id, 100, crediting: 3, second: 1)
    settle(office.lee, id, :yes, known_at: hour(1))

    tab = screen_of(office.ann, id)
    expect tab.texts(css(".ranking small, .ranking .points"))
      == ["Bo · #1", "+13", "Cy · #2", "+12"]
    expect tab.is_visible("1 other post has only hindsight credits.")
    expect tab.texts(css(".office-numbers .big-number")) == ["63%"]
    expect tab.texts(css(".office-numbers :is(dt, dd)"))[4..]
      == ["Forecasters", "2", "Revisions", "1", "Hindsight numbers left out", "2"]

    ledger = tab.texts(css(".ledger tbody td")).chunks(7).list().map(row => row.join(" | "))
    expect ledger == [
      "Ann | 30% | 55% | 55% | #1 Bo +13 #2 Cy +12 | +25 | 0",
      "Bo | 70% | 70% | 70% | Never moved | 0 | 0",
      "Cy | 81% hindsight | – | 100% hindsight | #3 Lee +10 hindsight #1 Bo +9 hindsight | Not scored | +19",
    ]
  })
}

test "clearing the time takes every mark off a screen that's open" {
  play(() => {
    Story { office, id, .. } = settled_story()
    tab = screen_of(office.ann, id)
    tab.click(css(".ledger th button", showing: "Hindsight points"))
    settle(office.lee, id, :yes)
    expect scenarios.becomes_true(5s, () => tab.texts(css(".ranking .points")) == ["+100", "+80"])
    expect tab.texts(css(".ledger th"))[1..] == ["First", "Last", "Credits given", "Net"]
    expect tab.texts(css(".ledger tbody td:last-child")).sorted() == ["+10", "+40", "+60", "+70"]
    expect tab.count(css(".hindsight, .hindsight-mark, .known-mark")) == 0
  })
}

test "your card says which of your numbers was the last to count, or that none did" {
  play(() => {
    Story { office, di, id } = settled_story()
    ann = screen_of(office.ann, id)
    expect ann.texts(css(".my-number > :is(h2, p)")) == ["Your last number to count", "50%"]
    expect ann.texts(css(".my-number dd")) == ["30%", "→ 50%", "→ 100% hindsight", "+20", "+50"]
    expect ann.texts(css(".my-number dt"))[3..] == ["Points toward the truth", "Hindsight points"]

    tab = screen_of(di, id)
    expect tab.texts(css(".my-number > p"))
      == ["None of your numbers counted, since the answer was already known."]
    expect tab.texts(css(".my-number dd")) == ["90% hindsight", "→ 100% hindsight", "+10"]
    tab.visit("/archive")
    expect tab.texts(css("tbody td"))[3..] == ["50%", "–", "Bo", "+30"]
  })
}

test "the thread marks each hindsight credit, and a post from the time on" {
  play(() => {
    Story { office, id, .. } = settled_story()
    tab = screen_of(office.ann, id)
    expect tab.texts(css("#post-1 .badge")) == ["at 60%"]
    expect tab.texts(css("#post-2 .badge")) == ["at 30%", "Written in hindsight"]
    expect tab.texts(css("#post-1 .moves li"))
      == ["Ann 30% → 50% +20", "Cy 20% → 30% +10", "Cy 30% → 80% +50 hindsight"]
    expect tab.count(css("#post-2 .moves li"), showing: "hindsight") == 3

    settle(office.lee, id, :yes, known_at: tuesday(3h + 10m))
    tab.reload()
    expect tab.texts(css("#post-2 .badge")) == ["at 30%"]
  })
}

test "a late post is only marked late, and its author's number is marked if that's hindsight" {
  play(() => {
    Story { office, id, .. } = snowy_night()
    wait_until(tuesday(4h))
    office.lee.send(Server.questions.close(id))
    wait_until(tuesday(6h))
    _ = post(office.ann, id, "Told you.")
    settle(office.lee, id, :yes, known_at: tuesday(5h))
    room = room_of(office.bo, id)
    expect ranking_of(room) == [(2, 100), (1, 80)] and room.median == 100 and room.set_aside == 0
    tab = screen_of(office.bo, id)
    expect tab.texts(css("#post-3 .badge")) == ["at 100%", "After the cutoff"]
    expect tab.count(css(".hindsight, .hindsight-mark")) == 0

    settle(office.lee, id, :yes, known_at: tuesday(3h))
    tab.reload()
    expect tab.texts(css("#post-3 .badge")) == ["at 100% hindsight", "After the cutoff"]
  })
}

test "an author's number that followed hindsight is marked, even if the clock was set back" {
  play(() => {
    Story { office, id, .. } = snowy_night()
    move_clock(-2h)
    revise(office.ann, id, 95, crediting: 1)
    _ = post(office.ann, id, "Not quite sure.")
    move_clock(2h)
    settle(office.lee, id, :yes, known_at: tuesday(3h))
    expect screen_of(office.bo, id).texts(css("#post-3 .badge")) == ["at 95% hindsight"]
  })
}

test "if every number is hindsight, there's no ranking, median or standing" {
  play(() => {
    Story { office, id, .. } = morning_after()
    settle(office.lee, id, :yes, known_at: office.lee.send(Server.room.get(id)).asked_at)
    tab = screen_of(office.ann, id)
    expect tab.is_visible("Every credit is hindsight, so no post is ranked.")
    expect tab.count(css(".ranking, .office-numbers")) == 0
    tab.visit("/standings")
    expect tab.is_visible("Nobody has a number that counts in this period.")
    tab.visit("/")
    expect tab.texts(css(".settled .timing span")) == ["It happened"]
  })
}
