// The invisible characters that force the direction of text. The server refuses them in a new name,
// and the page keeps those in an older one from affecting the text around it.

pub const left_to_right_mark = '\u{200e}'
const right_to_left_mark = '\u{200f}'
const arabic_letter_mark = '\u{61c}'

pub fn is_control(character: Char) -> Bool {
  character == left_to_right_mark
    or character == right_to_left_mark
    or character == arabic_letter_mark
    or is_embedding_or_override(character)
    or is_isolate(character)
}

// Each of these two ranges includes the character that ends its effect.
fn is_embedding_or_override(character: Char) -> Bool { character is '\u{202a}'..='\u{202e}' }
pub fn is_isolate(character: Char) -> Bool { character is '\u{2066}'..='\u{2069}' }
