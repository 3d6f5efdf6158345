// Shortens a post to one line of at most `limit` characters and an ellipsis, for a list or a quote.
pub fn excerpt(text: Str, limit: Int) -> Text {
  line = text.replace("\n", " ").replace("\r", "").replace("\t", " ")
  words = line.split(' ').list().filter(word => not word.is_empty()).join(" ")
  if words.char_count() <= limit { return words }

  var start = "", count = 0
  for character in words.chars {
    if count == limit { break }
    start.push_char(character)
    count += 1
  }

  // A word that was cut in two is dropped, unless it's the only one.
  (whole_words, rest) = start.cut_last(' ')
  is_cut = rest is not none and not words.starts_with("{start} ")
  if is_cut { "{whole_words}…" } else { "{start}…" }
}

expect excerpt("Cold air\n\nis pooling.", 20) == "Cold air is pooling."
expect excerpt("Cold air is pooling.", 14) == "Cold air is…"
expect excerpt("Cold air is pooling.", 8) == "Cold air…"
expect excerpt("Föhnwind", 3) == "Föh…"
