import calls { Edit }
import server/scenarios { TestClient }
import ./account
import ./main { play }
import ./office { ask, post, room_of, staffed }
import ./people

with scenarios

fn rename(person: TestClient, name: account.UserName) {
  _ = person.send(Server.account.rename(Edit.of(person.send(Server.account.me()).name, name)))
}

test "nobody can post as a colleague, by taking their name" {
  play(() => {
    office = staffed()
    id = ask(office.lee)
    expect rename(office.ann, each("Bo", " bo ", "B\u{ad}o", "Ｂo")) fails e
      and e.message.contains("already has that name")
    _ = post(office.ann, id, "I was wrong, so go down to 0%.")
    expect room_of(office.cy, id).posts[0].author == "Ann"
  })
}

test "a lead can't invite someone under a colleague's name" {
  play(() => {
    inviting = Server.people.invite("Bo", "lee2@example.com", :forecaster)
    expect staffed().lee.send(inviting) fails e and e.message.contains("already has that name")
  })
}

test "nobody can post with no name on show" {
  play(() => {
    expect rename(staffed().ann, "\u{200e}") fails e and e.message.contains("Enter a name")
  })
}
