// Only what was said before the answer was known is scored. These are the ticket's cases, as the
// server answers them.
import server/scenarios { TestClient, move_clock, wait }
import ../share/terms { Period }
import ./account { signed_in }
import ./board
import ./main { play }
import ./office { Office, ask, hour, post, revise, room_of, say, settle, staffed }
import ./people { invited }
import ./room { Room }
import ./standings

with scenarios

// These are in UTC.
pub fn monday(time: Duration) -> Moment { hour(-9) + time }
pub fn tuesday(time: Duration) -> Moment { hour(15) + time }

pub fn wait_until(time: Moment) { wait(time - Clock.now()) }

pub data Story { office: Office, di: TestClient, id: Text }

// Snow starts at three on Tuesday morning. The question is still open at 03:40, with these paths:
//
//   Ann  30 → 50 (post 1) → 100 (post 2, at 03:10)
//   Bo   60 → 100 (post 2, at 03:20)
//   Cy   20 → 30 (post 1) → 80 (post 1, at 03:20)
//   Di   90 (at 03:30) → 100 (post 2, at 03:40)
pub fn snowy_night(is_blind: Bool = false) -> Story {
  (office, di) = (staffed(), invited("Di").0)
  id = ask(office.lee, cutoff: hour(48), is_blind: is_blind)
  wait_until(monday(10h))
  say(office.ann, id, 30)
  say(office.bo, id, 60)
  say(office.cy, id, 20)
  wait_until(monday(11h))
  _ = post(office.bo, id, "Cold air is pooling.")
  wait_until(monday(12h))
  revise(office.ann, id, 50, crediting: 1)
  revise(office.cy, id, 30, crediting: 1)
  wait_until(tuesday(3h + 40s))
  _ = post(office.cy, id, "It's snowing")
  wait_until(tuesday(3h + 10m))
  revise(office.ann, id, 100, crediting: 2)
  wait_until(tuesday(3h + 20m))
  revise(office.bo, id, 100, crediting: 2)
  revise(office.cy, id, 80, crediting: 1)
  wait_until(tuesday(3h + 30m))
  say(di, id, 90)
  wait_until(tuesday(3h + 40m))
  revise(di, id, 100, crediting: 2)
  Story { office, di, id }
}

// The same, once Lee is on shift.
pub fn morning_after(is_blind: Bool = false) -> Story {
  story = snowy_night(is_blind: is_blind)
  wait_until(tuesday(8h))
  story
}

// Each ranked post's number and points.
pub fn ranking_of(room: Room) -> List<(Int, Int)> { room.ranking.map(it => (it.number, it.net)) }

// Each person's place, points, count of questions, and first and last Brier scores.
fn standings_of(reader: TestClient, period: Period = :year) -> List<Text> {
  reader.send(Server.standings.get(period)).people.map(it => {
    briers = [it.first_brier, it.last_brier].map(score => score?.to_fixed(3) else "-")
    "{it.place} {it.name} {it.net} {it.question_count} {briers.join(" ")}"
  })
}

// Whether the scores are those of the numbers from before the snow.
pub fn has_evening_scores(reader: TestClient, id: Str) -> Bool {
  room = room_of(reader, id)
  expect ranking_of(room) == [(1, 30)] and room.median == 50 and room.first_median == 30
  expect room.forecasters.map(it => (it.net, it.hindsight_net else 0))
    == [(some(20), 50), (some(0), 40), (some(10), 50), (none, 10)]
  standings_of(reader) == ["1 Bo 30 1 0.160 0.160", "2 Ann 0 1 0.490 0.250", "2 Cy 0 1 0.640 0.490"]
}

test "numbers from the post that said that it was snowing are left out of every score" {
  play(() => {
    Story { office, di, id } = morning_after()
    settle(office.lee, id, :yes, known_at: room_of(office.lee, id).posts[1].at)
    expect has_evening_scores(office.ann, id)

    anns = office.ann.send(Server.standings.get(:year))
    expect anns.moved_me.map(it => (it.name, it.net)) == [("Bo", 20)]
    expect anns.best_posts.map(it => (it.number, it.net)) == [(1, 30)]
    expect office.cy.send(Server.standings.get(:year)).moved_by_me.is_empty()

    line = copy office.ann.send(Server.board.archive())[0]
    expect line.median == 50 and line.mine == 50 and line.best_post?.number == 1
    expect office.ann.send(Server.board.get()).settled == [line]
    expect di.send(Server.board.archive())[0].mine is none
  })
}

test "a later time lets more numbers count" {
  play(() => {
    Story { office, id, .. } = morning_after()
    settle(office.lee, id, :yes, known_at: tuesday(3h + 10m))
    expect has_evening_scores(office.ann, id)

    settle(office.lee, id, :yes, known_at: tuesday(3h + 11m))
    expect ranking_of(room_of(office.ann, id)) == [(2, 50), (1, 30)]
    expect room_of(office.ann, id).median == 60

    settle(office.lee, id, :yes, known_at: tuesday(3h + 35m))
    expect ranking_of(room_of(office.ann, id)) == [(2, 90), (1, 80)]
    expect room_of(office.ann, id).median == 95
    expect standings_of(office.ann).has("3 Di 0 1 0.010 0.010")
  })
}

test "someone who isn't scored still earns what was credited to their post in time" {
  play(() => {
    office = staffed()
    id = ask(office.lee)
    say(office.ann, id, 30)
    revise(office.ann, id, 70, crediting: post(office.bo, id, "Colder."))
    wait(1h)
    say(office.bo, id, 100)
    settle(office.lee, id, :yes, known_at: hour(1))
    expect standings_of(office.ann) == ["1 Bo 40 0 - -", "2 Ann 0 1 0.490 0.090"]
  })
}

test "a time that's added forty days later rescores the question, and leaves it in its period" {
  play(() => {
    Story { office, id, .. } = morning_after()
    settle(office.lee, id, :yes)
    move_clock(24h * 40)
    lee = signed_in("Lee")
    expect ranking_of(room_of(lee, id)) == [(2, 100), (1, 80)] and room_of(lee, id).median == 100
    settle(lee, id, :yes, known_at: tuesday(3h))
    expect has_evening_scores(lee, id)
    expect lee.send(Server.standings.get(:month)).question_count == 0
  })
}

test "setting the clock back doesn't make a number count after one that was hindsight" {
  play(() => {
    Story { office, id, .. } = snowy_night()
    move_clock(-2h)
    revise(office.ann, id, 95, crediting: 1)
    move_clock(2h)
    settle(office.lee, id, :yes, known_at: tuesday(3h))
    room = room_of(office.ann, id)
    expect ranking_of(room) == [(1, 30)] and room.median == 50
    expect room.forecasters[0].moves.map(it => it.is_hindsight) == [false, true, true]
  })
}
