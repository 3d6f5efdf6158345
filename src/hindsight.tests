// Only what was said before the answer was known is scored. This is the server's side, and
// hindsight_page.tests and hindsight_dialog.tests have the page's.
import server/scenarios { TestClient, move_clock, wait }
import ./board
import ./main { play }
import ./office {
  Story, ask, has_evening_scores, hour, morning_after, post, ranking_of, revise, room_of, say,
  settle, signed_in, snowy_night, staffed, standings_of, tuesday,
}
import ./standings

with scenarios

test "numbers from the post that said that it was snowing are left out of every score" {
  play(() => {
    Story { office, di, id } = morning_after()
    settle(office.lee, id, :yes, known_at: room_of(office.lee, id).posts[1].at)
    expect has_evening_scores(office.ann, id)

    anns = office.ann.send(Server.standings.get(:year))
    expect anns.moved_me.map(it => (it.name, it.net)) == [("Bo", 20)]
    expect anns.best_posts.map(it => (it.number, it.net)) == [(1, 30)]
    expect office.cy.send(Server.standings.get(:year)).moved_by_me.is_empty()

    line = copy office.ann.send(Server.board.archive())[0]
    expect line.median == 50 and line.mine == 50 and line.best_post?.number == 1
    expect office.ann.send(Server.board.get()).settled == [line]
    expect di.send(Server.board.archive())[0].mine is none
  })
}

test "a later time lets more numbers count" {
  play(() => {
    Story { office, id, .. } = morning_after()
    settle(office.lee, id, :yes, known_at: tuesday(3h + 10m))
    expect has_evening_scores(office.ann, id)

    settle(office.lee, id, :yes, known_at: tuesday(3h + 11m))
    expect ranking_of(room_of(office.ann, id)) == [(2, 50), (1, 30)]
    expect room_of(office.ann, id).median == 60

    settle(office.lee, id, :yes, known_at: tuesday(3h + 35m))
    expect ranking_of(room_of(office.ann, id)) == [(2, 90), (1, 80)]
    expect room_of(office.ann, id).median == 95
    expect standings_of(office.ann).has("3 Di 0 1 0.010 0.010")
  })
}

test "someone who isn't scored still earns what was credited to their post in time" {
  play(() => {
    office = staffed()
    id = ask(office.lee)
    say(office.ann, id, 30)
    revise(office.ann, id, 70, crediting: post(office.bo, id, "Colder."))
    wait(1h)
    say(office.bo, id, 100)
    settle(office.lee, id, :yes, known_at: hour(1))
    expect standings_of(office.ann) == ["1 Bo 40 0 - -", "2 Ann 0 1 0.490 0.090"]
  })
}

test "a time that's added forty days later rescores the question, and leaves it in its period" {
  play(() => {
    Story { office, id, .. } = morning_after()
    settle(office.lee, id, :yes)
    move_clock(24h * 40)
    lee = signed_in("Lee")
    expect ranking_of(room_of(lee, id)) == [(2, 100), (1, 80)] and room_of(lee, id).median == 100
    settle(lee, id, :yes, known_at: tuesday(3h))
    expect has_evening_scores(lee, id)
    expect lee.send(Server.standings.get(:month)).question_count == 0
  })
}

test "setting the clock back doesn't make a number count after one that was hindsight" {
  play(() => {
    Story { office, id, .. } = snowy_night()
    move_clock(-2h)
    revise(office.ann, id, 95, crediting: 1)
    move_clock(2h)
    settle(office.lee, id, :yes, known_at: tuesday(3h))
    room = room_of(office.ann, id)
    expect ranking_of(room) == [(1, 30)] and room.median == 50
    expect room.forecasters[0].moves.map(it => it.is_hindsight) == [false, true, true]
  })
}
