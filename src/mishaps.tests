// What happens between people, and when the network or the server lets them down.
import calls { Seen }
import tasks
import test_tabs { css }
import server/scenarios { TestClient, anonymous, kill, start, wait }
import ./board
import ./forecasts
import ./main { play }
import ./office { ask, debated, hour, invited, post, revise, room_of, settle, staffed }
import ./questions
import ./room
import ./standings
import ./account

with scenarios

// Ann's numbers, from her first to her last, with any halfway points.
fn anns_numbers(reader: TestClient, id: Str) -> List<Int> {
  ann = copy room_of(reader, id).forecasters[0]
  [Int(ann.first)] + ann.moves.map(move => Int(move.to))
}

test "people who post at the same moment each get a number of their own" {
  play(() => {
    office = staffed()
    id = ask(office.lee)
    authors = [office.ann, office.bo, office.cy]
    simulate(only: [], () => {
      numbers = tasks.map_index(3, i => post(authors[i], id, "Post by {i}"))
      saved = room_of(office.lee, id).posts
      expect numbers.sorted() == [1, 2, 3]
      for i, number in numbers { expect saved[number - 1].text == "Post by {i}" }
    })
  })
}

test "of two revisions from the same number, as on two devices, just one is saved" {
  play(() => {
    office = staffed()
    id = debated(office)
    simulate(only: [], () => {
      statuses = tasks.map_index(2, i => {
        percent = if i == 0 { 10 } else { 90 }
        office.ann.post_call(Server.forecasts.revise(id, Seen.of(2), 2, percent)).status()
      })

      expect statuses.count(status => status == 200) == 1
      expect anns_numbers(office.lee, id) == [30, 80, 55, if statuses[0] == 200 { 10 } else { 90 }]
    })
  })
}

test "of two shared moves at once, one is saved whole, and a reader never sees half of it" {
  play(() => {
    office = staffed()
    id = debated(office)
    simulate(only: [], () => {
      statuses = tasks.map_index(3, i => {
        if i == 2 {
          for _ in 0..4 { expect anns_numbers(office.bo, id).size is 3 | 5 }
          return 0
        }

        percent = if i == 0 { 15 } else { 95 }
        revising = Server.forecasts.revise(id, Seen.of(2), 2, percent, second_post_number: 3)
        office.ann.post_call(revising).status()
      })

      expect statuses.count(status => status == 200) == 1
      expect anns_numbers(office.lee, id)[3..]
        == (if statuses[0] == 200 { [35, 15] } else { [75, 95] })
    })
  })
}

test "a revision that races the outcome is either scored or refused" {
  play(() => {
    office = staffed()
    id = debated(office)
    simulate(only: [], () => {
      statuses = tasks.map_index(2, i => match i {
        0 => office.ann.post_call(Server.forecasts.revise(id, Seen.of(2), 4, 100)).status()
        else => office.lee.post_call(Server.questions.settle(id, Seen.of(0), :yes, "")).status()
      })

      page = office.cy.send(Server.room.get(id))
      lees_points = room_of(office.cy, id).ranking.first_where(it => it.number == 4)?.net
      expect page.phase == :settled(:yes)
      expect lees_points == (if statuses[0] == 200 { some(45) } else { none })
      expect room_of(office.cy, id).forecasters[0].moves.all(move => move.at <= page.cutoff)
    })
  })
}

test "of two leads who add different times at once, one is refused, and the other's is scored" {
  play(() => {
    office = staffed()
    (id, leads) = (debated(office), [copy office.lee, invited("Di", :lead).0])
    settle(office.lee, id, :yes)
    simulate(only: [], () => {
      statuses = tasks.map_index(2, i => {
        settling = Server.questions.settle(id, Seen.of(1), :yes, "", hour(i + 1))
        leads[i].post_call(settling).status()
      })

      expect statuses.count(status => status == 200) == 1
      expect room_of(office.cy, id).set_aside == (if statuses[0] == 200 { 5 } else { 2 })
    })
  })
}

test "a revision and a post are each saved once, whatever the network does" with test_tabs {
  play(() => {
    office = staffed()
    id = debated(office)
    tab = office.ann.open_tab("/questions/{id}")
    fault = each(0..3)
    tab.click("This moved me: #4")
    tab.type("Your new number", "65")
    upset(tab, fault)
    tab.click("Move my number")
    wait(45s)
    tab.type("Make your case", "Lee has a point.")
    upset(tab, fault)
    tab.click("Post")
    wait(45s)
    expect anns_numbers(office.lee, id) == [30, 80, 55, 65]
    expect tab.count(css(".post")) == 5 and tab.count(css("dialog")) == 0
  })
}

fn upset(tab: test_tabs.BrowserTab, fault: Int) {
  tab.set_network(match fault {
    0 => :lost_request(1)
    1 => :lost_reply(1)
    else => :repeat(5s)
  })
}

test "a revision is saved once, even if the server crashes or its disk fails" {
  play(() => {
    office = staffed()
    id = debated(office)
    same_call = office.ann.with_header("idempotency-key", "third-revision")
    revising = Server.forecasts.revise(id, Seen.of(2), 4, 65)
    _ = simulate(() => same_call.post_call(revising))
    same_call.send(revising)
    expect anns_numbers(office.lee, id) == [30, 80, 55, 65]
  })
}

test "a shared move is saved whole or not at all, even if the server crashes or its disk fails" {
  play(() => {
    office = staffed()
    id = debated(office)
    same_call = office.ann.with_header("idempotency-key", "third-revision")
    revising = Server.forecasts.revise(id, Seen.of(2), 4, 65, second_post_number: 2)
    _ = simulate(() => same_call.post_call(revising))
    expect anns_numbers(office.lee, id) is [30, 80, 55] | [30, 80, 55, 60, 65]
    same_call.send(revising)
    expect anns_numbers(office.lee, id) == [30, 80, 55, 60, 65]
  })
}

test "a cutoff that passes while the server is down still holds, and a restart loses nothing" {
  play(() => {
    office = staffed()
    id = debated(office)
    kill()
    wait(2h)
    start([])
    expect revise(office.ann, id, 99, crediting: 2) fails e and e.message.contains("are final")
    settle(office.lee, id, :yes)
    before = office.ann.send(Server.room.get(id))
    kill()
    start([])
    expect office.ann.send(Server.room.get(id)) == before
    expect office.ann.send(Server.board.get()).settled.size == 1
  })
}

test "a stranger can't read anything, or join" {
  play(() => {
    (id, stranger) = (debated(staffed()), anonymous())
    expect stranger.send(Server.room.get(id)) fails e and e.kind is :signed_out
    expect stranger.send(Server.board.get()) fails e and e.kind is :signed_out
    expect stranger.send(Server.board.archive()) fails e and e.kind is :signed_out
    expect stranger.send(Server.standings.get(:all_time)) fails e and e.kind is :signed_out
    expect post(stranger, id, "Hello?") fails e and e.kind is :signed_out
    expect stranger.send(Server.account.join("Mal", "mal@example.com", "a-password", none)) fails e
      and e.message == "You need an invitation to join."
  })
}
