// Keeps a name from turning round the figures and words beside it, as one in Hebrew or Arabic
// would. This uses Unicode's isolates, since a tooltip or a select's option can't hold a <bdi>.
import unicode
import ../../share/direction_controls { is_control, is_isolate, left_to_right_mark }

const left_to_right = '\u{2066}'
const right_to_left = '\u{2067}'
const end_of_isolate = '\u{2069}'

// Show every name through this. One that can't turn anything round is left as it is.
pub fn isolated(name: Str) -> Text {
  if not name.chars.any(it => can_turn_text(it)) { return name }

  // A browser would go by a sign or a blank too, and then draw the letters in another order.
  first = name.chars.list()
    .first_where(it => unicode.is_letter(it) and not unicode.is_default_ignorable(it))
  is_turned = first is some(letter) and is_right_to_left(letter)
  var shown = "{if is_turned { right_to_left } else { left_to_right }}"
  for character in name.chars {
    // A name's own isolates would unbalance these, and the end of a paragraph would close them.
    match character {
      _ if is_isolate(character) => {}
      '\n' | '\r' | '\u{1c}'..='\u{1e}' | '\u{85}' | '\u{2029}' => shown.push(' ')
      else => shown.push_char(character)
    }
  }

  "{shown}{end_of_isolate}"
}

expect isolated("O'Neil-Díaz") == "O'Neil-Díaz" and isolated("李明") == "李明"
expect isolated("Bo\u{200e}") == "Bo\u{200e}"
expect ["Bo\u{200f}", "Bo\u{61c}", "Bo\u{202e}"].all(it => isolated(it) == "\u{2066}{it}\u{2069}")

// The left-to-right mark can't, since the page already runs that way.
fn can_turn_text(character: Char) -> Bool {
  is_right_to_left(character) or (is_control(character) and character != left_to_right_mark)
}

// These are the blocks that Unicode keeps for such scripts.
fn is_right_to_left(character: Char) -> Bool {
  character is '\u{590}'..='\u{8ff}' | '\u{fb1d}'..='\u{fdff}' | '\u{fe70}'..='\u{fefe}'
    | '\u{10800}'..='\u{10fff}' | '\u{1e800}'..='\u{1efff}'
}
