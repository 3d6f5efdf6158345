// What happens when the server's clock is set back, as it is when a fast one is put right.
import calls { Edit }
import server/scenarios { move_clock, wait }
import ./main { play }
import ./office { Office, ask, debated, hour, post, revise, room_of, settle, snow, staffed }
import ./questions { Terms }
import ./room

with scenarios

fn late_marks(office: Office, id: Str) -> List<Bool> {
  room_of(office.lee, id).posts.map(it => it.is_late)
}

test "a late post earns no credit, even if the cutoff is then moved past it" {
  play(() => {
    office = staffed()
    id = debated(office)
    wait(2h)
    late = post(office.bo, id, "It's snowing now.")
    move_clock(-90m)
    terms = Terms { wording: snow, cutoff: hour(3) }
    extending = Edit.of(terms, Terms { ..terms, cutoff: hour(9) })
    _ = office.lee.send(Server.questions.amend(id, extending))
    expect revise(office.ann, id, 100, crediting: late) fails e
      and e.message == "That post was written after the cutoff, so it can't earn credit."
  })
}

test "a post that was in time isn't marked as late by an outcome that's recorded afterward" {
  play(() => {
    office = staffed()
    id = debated(office)
    revise(office.ann, id, 100, crediting: post(office.bo, id, "Colder still."))
    move_clock(-10m)
    settle(office.lee, id, :yes)
    expect late_marks(office, id) == [false, false, false, false, false]
  })
}

test "a post that's written once the outcome is known is marked as late" {
  play(() => {
    office = staffed()
    id = ask(office.lee)
    wait(1h)
    settle(office.lee, id, :yes)
    move_clock(-10m)
    _ = post(office.bo, id, "I'm sure that it will snow.")
    expect late_marks(office, id) == [true]
  })
}
