// Picks out the characters that count in a part number, a registration or an IBAN.

pub fn keep_chars(text: Str, is_kept: pure fn(Char) -> Bool) -> Text {
  var kept = ""
  for char in text.chars {
    if is_kept(char) { kept.push_char(char) }
  }

  kept
}
