// What happens when the server's clock is set back, as it is when a fast one is put right.
import calls { Edit, Seen }
import random { Rng }
import server/scenarios { move_clock, wait }
import ../share/terms { Percent }
import ./forecasts
import ./main { play }
import ./office { Office, ask, debated, hour, post, revise, room_of, say, settle, snow, staffed }
import ./questions { Terms }
import ./room

with scenarios

fn late_marks(office: Office, id: Str) -> List<Bool> {
  room_of(office.lee, id).posts.map(it => it.is_late)
}

test "a late post earns no credit, even if the cutoff is then moved past it" {
  play(() => {
    office = staffed()
    id = debated(office)
    wait(2h)
    late = post(office.bo, id, "It's snowing now.")
    move_clock(-90m)
    terms = Terms { wording: snow, cutoff: hour(3) }
    extending = Edit.of(terms, Terms { ..terms, cutoff: hour(9) })
    _ = office.lee.send(Server.questions.amend(id, extending))
    expect revise(office.ann, id, 100, crediting: late) fails e
      and e.message == "That post was written after the cutoff, so it can't earn credit."
  })
}

test "a post that was in time isn't marked as late by an outcome that's recorded afterward" {
  play(() => {
    office = staffed()
    id = debated(office)
    revise(office.ann, id, 100, crediting: post(office.bo, id, "Colder still."))
    move_clock(-10m)
    settle(office.lee, id, :yes)
    expect late_marks(office, id) == [false, false, false, false, false]
  })
}

test "a post that's written once the outcome is known is marked as late" {
  play(() => {
    office = staffed()
    id = ask(office.lee)
    wait(1h)
    settle(office.lee, id, :yes)
    move_clock(-10m)
    _ = post(office.bo, id, "I'm sure that it will snow.")
    expect late_marks(office, id) == [true]
  })
}

// Up to two, either way. None is a step back of a minute or less, which the store would wait out.
fn some_hours(edit rng: Rng) -> Duration { 5m * (rng.below(49) - 24) }

// Moves the clock either way, or has the lead try to move the cutoff or end the forecasting.
fn disturb(office: Office, id: Str, edit rng: Rng) {
  match rng.below(12) {
    0..=7 => move_clock(some_hours(edit rng))
    8..=9 => {
      terms = Terms { wording: snow, cutoff: office.lee.send(Server.room.get(id)).cutoff }
      moved = Terms { ..terms, cutoff: terms.cutoff + some_hours(edit rng) }
      expect office.lee.post_call(Server.questions.amend(id, Edit.of(terms, moved))).status() < 500
    }
    10 => expect office.lee.post_call(Server.questions.close(id)).status() < 500
    else => {
      settling = Server.questions.settle(id, Seen.of(0), :yes, "")
      expect office.lee.post_call(settling).status() < 500
    }
  }
}

test "a post is late for good, and can't be credited, just if its question wasn't open" (
  seed: u32,
) {
  set_time_limit(5m)
  play(() => {
    office = staffed()
    id = ask(office.lee, cutoff: hour(1))
    say(office.ann, id, 0)
    var rng = random.new(seed), were_late = List<Bool>(), move_count = 0
    for _ in 0..16 {
      disturb(office, id, edit rng)
      is_open = office.bo.send(Server.room.get(id)).phase is :open
      _ = post(office.bo, id, "Colder.")
      were_late.push(not is_open)
      expect late_marks(office, id) == were_late

      named = 1 + rng.below(were_late.size)
      revising = Server.forecasts.revise(id, Seen.of(move_count), named, Percent(move_count + 1))
      is_fair = is_open and not were_late[named - 1]
      status = office.ann.post_call(revising).status()
      expect status < 500 and (status == 200) == is_fair
      if is_fair { move_count += 1 }
    }
  })
}

test "a question that a lead has closed stays closed" {
  play(() => {
    office = staffed()
    id = debated(office)
    office.lee.send(Server.questions.close(id))
    move_clock(-10m)
    expect revise(office.ann, id, 100, crediting: 2) fails e and e.message.contains("are final")
    expect say(office.lee, id, 100) fails e and e.message.contains("are final")
    expect office.ann.send(Server.room.get(id)).phase is :waiting
  })
}
