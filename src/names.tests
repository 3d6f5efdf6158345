import calls { Edit }
import tasks
import test_tabs
import server/scenarios { TestClient, kill, start }
import ./account { signed_in }
import ./main { play }
import ./office { ask, post, room_of, staffed }
import ./people

with scenarios

fn rename(person: TestClient, name: UserName) {
  _ = person.send(Server.account.rename(Edit.of(person.send(Server.account.me()).name, name)))
}

test "nobody can post as a colleague, by taking their name" {
  play(() => {
    office = staffed()
    id = ask(office.lee)
    expect rename(office.ann, each("Bo", " bo ", "B\u{ad}o", "Ｂo")) fails e
      and e.message.contains("already has that name")
    _ = post(office.ann, id, "I was wrong, so go down to 0%.")
    expect room_of(office.cy, id).posts[0].author == "Ann"
  })
}

test "a lead can't invite someone under a colleague's name" {
  play(() => {
    inviting = Server.people.invite("Bo", "lee2@example.com", :forecaster)
    expect staffed().lee.send(inviting) fails e and e.message.contains("already has that name")
  })
}

test "nobody can post with no name on show" {
  play(() => {
    expect rename(staffed().ann, "\u{200e}") fails e and e.message.contains("Enter a name")
  })
}

const is_in_use = "A colleague already has that name. Add a surname or an initial."
const has_no_letter = "Enter a name that has a letter or a digit."
const has_direction = "A name can't have a character that forces the direction of text."

test "a name that's drawn as a colleague's, or as nobody's, is refused, and so is an invitation" {
  play(() => {
    office = staffed()
    refusals: List<(UserName, Text)> = [
      ("Bo\u{2800}", is_in_use),
      ("B\u{200a}o", is_in_use),
      ("\u{202e}oB", has_direction),
      ("\u{2800}", has_no_letter),
      ("B o", is_in_use),
      ("Bo.", is_in_use),
      ("...", has_no_letter),
    ]

    (name, refusal) = each(refusals)
    expect rename(office.ann, name) fails e and e.message == refusal
    inviting = Server.people.invite(name, "lee2@example.com", :forecaster)
    expect office.lee.send(inviting) fails e and e.message == refusal
    expect office.lee.send(Server.people.list()).map(it => it.name).sorted()
      == ["Admin", "Ann", "Bo", "Cy", "Lee"]
  })
}

test "a name may have initials, digits, accents and punctuation, in any alphabet" {
  play(() => {
    office = staffed()
    wanted: List<UserName> = [
      "Bo L.",
      "Bo 2",
      "Bö",
      "O'Neil-Díaz",
      "李明",
      "דנה",
      "علی\u{200c}رضا",
      "B\u{43e}",
    ]
    for name in wanted {
      rename(office.ann, name)
      expect office.ann.send(Server.account.me()).name == name
    }

    // His own name is his to respell, and once he has given it up, anyone may take it.
    rename(office.bo, "BO.")
    rename(office.bo, "Robert")
    rename(office.ann, "Bo")
  })
}

test "your own name is yours to respell, and the form says when one is taken" with test_tabs {
  play(() => {
    tab = staffed().ann.open_tab("/account")
    tab.type("Your name", "Bo")
    tab.click("Change name")
    expect tab.is_visible("A colleague already has that name. Add a surname or an initial.")
    tab.type("Your name", "ANN")
    tab.click("Change name")
    expect tab.is_visible("Your name has been changed.")
  })
}

test "of two people who take a name at the same moment, just one gets it" {
  play(() => {
    office = staffed()
    rivals = [(copy office.ann, "Ann"), (copy office.bo, "Bo")]
    simulate(only: [], () => {
      statuses = tasks.map_index(2, i => {
        rivals[i].0.post_call(Server.account.rename(Edit.of(UserName(rivals[i].1), "Sam"))).status()
      })

      expect statuses.sorted() == [200, 400]
    })
  })
}

test "an admin who is added to recover the office gets a name of their own" {
  play(() => {
    _ = signed_in("admin")
    kill()
    start(["ADMIN_EMAIL=second@example.com"])
    expect signed_in("second").send(Server.account.me()).name == "Admin 2"
  })
}
