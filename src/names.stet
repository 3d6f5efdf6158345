// The screens tell people apart by their names alone, so no two may read alike.
import error
import unicode
import ../share/direction_controls
import ./state { State, UserName }

// The library calls this too as it adds an admin, and can only fail with an `error.Error`.
pub fn set(edit db: State, user_id: Str, name: UserName) {
  claim db.names.differs_only_at(old db.names, user_id)
  claim if succeeds { db.names.row(user_id) == name }
  claim if succeeds and (old db).names.row(user_id) != name {
    has_letter_or_digit(name) and not forces_direction(name) and not is_taken(db, user_id, name)
  }

  // A name that's already saved stays, even if it would be refused now.
  if db.names.get(user_id) == name { return }

  if not has_letter_or_digit(name) {
    fail error.bad_request("Enter a name that has a letter or a digit.")
  }

  if forces_direction(name) {
    fail error.bad_request("A name can't have a character that forces the direction of text.")
  }

  if is_taken(db, user_id, name) {
    fail error.bad_request("A colleague already has that name. Add a surname or an initial.")
  }

  db.names.put(user_id, name)
}

// For an admin whom the settings add. An earlier one may still be called Admin.
pub fn set_as_admin(edit db: State, user_id: Str) {
  var name: UserName = "Admin", number = 1
  while is_taken(db, user_id, name) {
    number += 1
    name = "Admin {number}"
  }

  set(edit db, user_id, name)
}

// ## What a new name is checked for

pub fn has_letter_or_digit(name: Str) -> Bool { not as_read(name, :sign).is_empty() }

// Such a name can have its letters drawn in another order, and so as someone else's.
pub fn forces_direction(name: Str) -> Bool {
  name.chars.any(it => direction_controls.is_control(it))
}

// Whether anyone but that person has a name that reads like this one.
pub fn is_taken(db: State, user_id: Str, name: Str) -> Bool {
  claim result == any id: Text {
    id != user_id
      and db.names.row(id) is some(other)
      and any stray: StrayAccent { as_read(other, stray) == as_read(name, stray) }
  }

  (as_sign, as_accent) = (as_read(name, :sign), as_read(name, :on_last_letter))
  db.names.all().to_list().any(((id, other)) => {
    id != user_id
      and (as_read(other, :sign) == as_sign or as_read(other, :on_last_letter) == as_accent)
  })
}

// ## How a name reads

// An accent that follows a blank or a sign can be seen in two ways. It may look like one more sign,
// or be drawn on the letter before a narrow blank. Names that read alike either way clash.
type StrayAccent = sign | on_last_letter

// A name's visible letters, with their accents, and its digits, without their case.
fn as_read(name: Str, stray: StrayAccent) -> Text {
  // The first pass keeps a sign such as ™ from turning into letters, and the second takes the
  // brackets from what was ⑴.
  unicode.name_key(letters_of(unicode.nfkc(letters_of(name, stray)), stray))
}

expect ["Bo Li", " bo  LI ", "Bo\u{a0}Li", "B\u{ad}o Li\u{200e}", "Ｂo-Li™"].all(
  it => as_read(it, :sign) == "boli"
)

expect as_read("Zoë", :sign) == as_read("Zoe\u{308}", :sign)
expect as_read("Zoë", :sign) != as_read("Zoe", :sign)
expect as_read("Bo ⑴", :sign) == "bo1"
expect StrayAccent.all.map(stray => as_read("Zoe \u{308}", stray)) == ["zoe", "zoë"]

fn letters_of(name: Str, stray: StrayAccent) -> Text {
  var kept = "", is_on_letter = false
  for character in name.chars {
    match kind_of(character) {
      :letter_or_digit => {
        kept.push_char(character)
        is_on_letter = true
      }
      :accent => if is_on_letter or stray is :on_last_letter { kept.push_char(character) }
      :blank_or_sign => is_on_letter = false
      :invisible => {}
    }
  }

  kept
}

type Kind = letter_or_digit | accent | blank_or_sign | invisible

fn kind_of(character: Char) -> Kind {
  if unicode.is_default_ignorable(character) { return :invisible }

  // Unicode files these under letters and marks, but they're drawn as blanks, as signs such as an
  // apostrophe, or as the stroke that stretches an Arabic word.
  if character is '\u{13441}' | '\u{13442}' | '\u{16fe4}' | '\u{2b9}'..='\u{2df}' | '\u{2ee}'
      | '\u{640}' {
    return :blank_or_sign
  }

  match unicode.category(character) {
    :nonspacing_mark | :spacing_mark => :accent
    :decimal_number | :letter_number | :other_number => :letter_or_digit
    else => if unicode.is_letter(character) { :letter_or_digit } else { :blank_or_sign }
  }
}
