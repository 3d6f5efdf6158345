// Two posts can share a move. This is the server's side, and sharing_page.tests has the page's.
import server/scenarios { move_clock, wait }
import ./board
import ./main { play }
import ./office {
  Office, credits, post, ranking_of, revise, room_of, settle, shared_twice, staffed, three_posts,
}
import ./standings { Standings }

with scenarios

fn anns_standings(office: Office) -> Standings { office.ann.send(Server.standings.get(:all_time)) }

test "each of two posts gets half of the move, and is scored like any other" {
  play(() => {
    office = staffed()
    id = three_posts(office)
    revise(office.ann, id, 60, crediting: 1, second: 2)
    expect credits(office, id) == [(1, 30, 45), (2, 45, 60)]

    settle(office.lee, id, :yes)
    room = room_of(office.ann, id)
    expect room.ranking.map(it => (it.number, it.place, it.net)) == [(1, 1, 15), (2, 1, 15)]
    expect room.forecasters[0].net == 30
    people = anns_standings(office).people
    expect people.map(it => (it.name, it.net, it.gained))
      == [("Bo", 15, 0), ("Cy", 15, 0), ("Ann", 0, 30)]
    expect people[2].first_brier == 0.49 and people[2].last_brier == 0.16
  })
}

test "the post that's named first has the first half, and its halves add to its other credits" {
  play(() => {
    office = staffed()
    id = three_posts(office)
    revise(office.ann, id, 10, crediting: 2, second: 1)
    revise(office.cy, id, 50, crediting: 1)
    expect credits(office, id) == [(1, 20, 10), (1, 20, 50), (2, 30, 20)]
    settle(office.lee, id, :no)
    expect ranking_of(room_of(office.ann, id)) == [(2, 10), (1, -20)]
  })
}

test "the two posts may have the same author, who then has the whole move" {
  play(() => {
    office = staffed()
    id = three_posts(office)
    revise(office.ann, id, 70, crediting: 1, second: 3)
    settle(office.lee, id, :yes)
    expect ranking_of(room_of(office.ann, id)) == [(1, 20), (3, 20)]
    shown = anns_standings(office)
    expect shown.people.map(it => (it.name, it.net)) == [("Bo", 40), ("Ann", 0), ("Cy", 0)]
    expect shown.moved_me.map(it => (it.name, it.net)) == [("Bo", 40)]
  })
}

test "the first post gets an odd point, up or down, and a single point can't be shared" {
  play(() => {
    office = staffed()
    id = three_posts(office)
    expect revise(office.ann, id, each(29, 31), crediting: 1, second: 2) fails e
      and e.message == "Two posts can't share a single point. Name just one, or move further."
    revise(office.ann, id, 55, crediting: 1, second: 2)
    revise(office.ann, id, 52, crediting: 1, second: 3)
    expect credits(office, id) == [(1, 30, 43), (1, 55, 53), (2, 43, 55), (3, 53, 52)]
  })
}

test "nothing is saved if either post is your own, late, missing or the same as the other" {
  play(() => {
    office = staffed()
    id = three_posts(office)
    own = post(office.ann, id, "Too warm.")
    wait(9h)
    late = post(office.bo, id, "It's snowing now.")
    move_clock(-30m)
    refusals: List<(Int, Text)> = [
      (own, "You can't credit your own post. Name a colleague's."),
      (late, "That post was written after the cutoff, so it can't earn credit."),
      (9, "There's no such post in this thread."),
      (1, "You've named one post twice. Choose another, or leave the second empty."),
    ]

    for (unfit, why) in refusals {
      expect revise(office.ann, id, 60, crediting: 1, second: unfit) fails e and e.message == why
      expect revise(office.ann, id, 60, crediting: unfit, second: 1) fails e and e.message == why
    }

    expect credits(office, id).is_empty() and room_of(office.ann, id).forecasters[0].last == 30
  })
}

test "both halves of a move are hindsight or neither is, and it's one number that's set aside" {
  play(() => {
    office = staffed()
    room = room_of(office.ann, shared_twice(office))
    expect ranking_of(room) == [(1, 15), (2, 15)] and room.median == 60 and room.set_aside == 1
    ann = room.forecasters[0]
    expect ann.moves.map(it => it.is_hindsight) == [false, false, true, true]
    expect ann.last_counted == 60 and ann.net == 30 and ann.hindsight_net == 40
    expect anns_standings(office).people[2].last_brier == 0.16
    expect office.ann.send(Server.board.archive())[0].mine == 60
  })
}
