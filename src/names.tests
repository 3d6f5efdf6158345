import calls { Edit }
import random { Rng }
import tasks
import test_tabs
import server/scenarios { TestClient, kill, start }
import ./account
import ./main { play }
import ./office { ask, post, rename, room_of, signed_in, staffed }
import ./people

with scenarios

const is_in_use = "A colleague already has that name. Add a surname or an initial."
const has_no_letter = "Enter a name that has a letter or a digit."
const has_direction = "A name can't have a character that forces the direction of text."

test "a name that's drawn as a colleague's, or as nobody's, is refused, and so is an invitation" {
  play(() => {
    office = staffed()
    refusals: List<(UserName, Text)> = [
      ("Bo", is_in_use),
      (" bo ", is_in_use),
      ("B\u{ad}o", is_in_use),
      ("Ｂo", is_in_use),
      ("Bo\u{2800}", is_in_use),
      ("B\u{200a}o", is_in_use),
      ("B o", is_in_use),
      ("Bo.", is_in_use),
      ("...", has_no_letter),
      ("\u{2800}", has_no_letter),
      ("\u{200e}", has_no_letter),
      ("\u{202e}oB", has_direction),
    ]

    (name, refusal) = each(refusals)
    expect rename(office.ann, name) fails e and e.message == refusal
    inviting = Server.people.invite(name, "lee2@example.com", :forecaster)
    expect office.lee.send(inviting) fails e and e.message == refusal
    expect office.lee.send(Server.people.list()).map(it => it.name).sorted()
      == ["Admin", "Ann", "Bo", "Cy", "Lee"]

    id = ask(office.lee)
    _ = post(office.ann, id, "I was wrong, so go down to 0%.")
    expect room_of(office.cy, id).posts[0].author == "Ann"
  })
}

test "a name may have initials, digits, accents and punctuation, in any alphabet" {
  play(() => {
    office = staffed()
    wanted: List<UserName> = [
      "Bo L.",
      "Bo 2",
      "Bö",
      "O'Neil-Díaz",
      "李明",
      "דנה",
      "علی\u{200c}رضا",
      "B\u{43e}",
    ]
    for name in wanted {
      rename(office.ann, name)
      expect office.ann.send(Server.account.me()).name == name
    }

    // His own name is his to respell, and once he has given it up, anyone may take it.
    rename(office.bo, "BO.")
    rename(office.bo, "Robert")
    rename(office.ann, "Bo")
  })
}

test "your own name is yours to respell, and the form says when one is taken" with test_tabs {
  play(() => {
    tab = staffed().ann.open_tab("/account")
    tab.type("Your name", "Bo")
    tab.click("Change name")
    expect tab.is_visible(is_in_use)
    tab.type("Your name", "ANN")
    tab.click("Change name")
    expect tab.is_visible("Your name has been changed.")
  })
}

test "of two people who take a name at the same moment, just one gets it" {
  play(() => {
    office = staffed()
    rivals = [(copy office.ann, "Ann"), (copy office.bo, "Bo")]
    simulate(only: [], () => {
      statuses = tasks.map_index(2, i => {
        rivals[i].0.post_call(Server.account.rename(Edit.of(UserName(rivals[i].1), "Sam"))).status()
      })

      expect statuses.sorted() == [200, 400]
    })
  })
}

test "an admin who is added to recover the office gets a name of their own" {
  play(() => {
    _ = signed_in("admin")
    kill()
    start(["ADMIN_EMAIL=second@example.com"])
    expect signed_in("second").send(Server.account.me()).name == "Admin 2"
  })
}

// ## Every character
//
// These go by Unicode's own lists, and not by what names.stet takes a letter to be.

fn characters_of(properties: [Str]) -> List<Char> {
  properties
    .flat_map(property => {
      ranges = unicode.property_ranges(property) else panic("there's no such property")
      ranges.chunks(2)
        .list()
        .flat_map(range => List.filled_by(range[1] - range[0] + 1, i => range[0] + i))
    })
    .filter_map(code => Char.of(code))
}

// What a reader wouldn't take for a letter or a digit. Unicode files the last few under letters and
// marks, but they're drawn as blanks, apostrophes and a dash.
const fillers = characters_of(["P", "S", "Z", "Cc", "Cf", "Me", "Default_Ignorable_Code_Point"])
  + "\u{13441}\u{13442}\u{16fe4}\u{2bb}\u{2bc}\u{640}".chars.list()

// Whether Ann may take `wanted` while her colleague has `theirs`.
fn may_take(wanted: Str, theirs: Str) -> Bool {
  var db = State {}
  db.names.put("colleague", UserName(theirs))
  set(edit db, "ann", UserName(wanted)) catch _ { return false }
  true
}

test "no blank, sign or invisible character makes a name, or makes a colleague's into a new one" {
  set_time_limit(2m)
  for filler in fillers {
    expect not may_take("{filler}.", "Bo") and not may_take("{filler}\u{301}", "Bo")
    for wanted in [
      "{filler}Zoë",
      "Z{filler}oë",
      "Zoe{filler}\u{308}",
      "Zoë{filler}",
      "Zoë.{filler}\u{301}",
    ] {
      expect not may_take(wanted, "Zoë")
    }
  }
}

test "no character that forces the direction of text is let into a name" {
  expect not may_take("Ann{each(characters_of(["Bidi_Control"]))}", "Bo")
}

// Each is a letter or a digit, in the ways that it might be typed.
const spellings: List<List<Text>> = [
  ["b", "B", "Ｂ", "𝐛"],
  ["o", "O"],
  ["ö", "Ö", "o\u{308}"],
  ["σ", "Σ", "ς"],
  ["2", "２"],
  ["ד"],
  ["ل"],
  ["李"],
  ["क"],
  ["कि"],
  ["한", "\u{1112}\u{1161}\u{11ab}"],
]

type Letter = Int where 0 <= it < spellings.size

// Writes out those letters, with a random spelling of each, and fillers among them.
fn typed(letters: [Letter], edit rng: Rng) -> Text {
  var name = "."
  for letter in letters {
    name.add(spellings[letter][rng.below(spellings[letter].size)])
    for _ in 0..rng.below(3) { name.push_char(fillers[rng.below(fillers.size)]) }
  }

  name
}

test "two names clash just if they have the same letters and digits, however they're written" (
  seed: Int,
  theirs: (Letter, Letter, Letter),
  other: Letter,
) {
  var rng = random.new(seed)
  (a, b, c) = theirs
  colleague = typed([a, b, c], edit rng)
  versions: List<List<Letter>> = [[a, b, c], [a, other, c], [c, b, a], [a, b], [a, b, c, other]]
  for letters in versions {
    wanted = typed(letters, edit rng)
    is_forced = characters_of(["Bidi_Control"]).any(it => wanted.contains("{it}"))
    expect may_take(wanted, colleague) == (letters != [a, b, c] and not is_forced)
  }
}
