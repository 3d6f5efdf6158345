// The screens tell people apart by their names alone, so no two may read alike.
import error
import unicode
import ./state { State, UserName }

// A name as it reads, without its case, its spacing or any character that can't be seen.
pub fn as_read(name: Str) -> Text {
  var visible = ""
  for character in unicode.nfkc(name).chars {
    if not unicode.is_default_ignorable(character) { visible.push_char(character) }
  }

  unicode.name_key(unicode.words(visible).join(" "))
}

expect ["Bo Li", " bo  LI ", "Bo\u{a0}Li", "B\u{ad}o Li\u{200e}", "Ｂo Li"].all(
  it => as_read(it) == "bo li"
)

expect as_read("Zoë") == as_read("Zoe\u{308}") and as_read("Zoë") != as_read("Zoe")

// Whether anyone but that person has a name that reads like this one.
pub fn is_taken(db: State, user_id: Str, name: Str) -> Bool {
  wanted = as_read(name)
  db.names.all().to_list().any(((id, other)) => id != user_id and as_read(other) == wanted)
}

// The library's sign-ups call this too, and can only fail with an `error.Error`.
pub fn set(edit db: State, user_id: Str, name: UserName) {
  if as_read(name).is_empty() { fail error.bad_request("Enter a name that can be seen.") }
  if is_taken(db, user_id, name) {
    fail error.bad_request("A colleague already has that name. Add a surname or an initial.")
  }

  db.names.put(user_id, name)
}

// For an admin whom the settings add. An earlier one may still be called Admin.
pub fn set_as_admin(edit db: State, user_id: Str) {
  var name: UserName = "Admin", number = 1
  while is_taken(db, user_id, name) {
    number += 1
    name = "Admin {number}"
  }

  set(edit db, user_id, name)
}
