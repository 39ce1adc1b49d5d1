// Text in which a part's number or a claim's isn't broken at its hyphen.

// These go by shape, since a sent statement may name a part that has left the catalog.
const shapes = ["AA-0000", "0000-000"]

fn has_shape(text: [u8], shape: Str) -> Bool {
  if text.size < shape.size { return false }
  for i, byte in shape.bytes {
    if shape_of(text[i]) != byte { return false }
  }

  true
}

fn shape_of(byte: u8) -> u8 {
  match byte {
    'A'..='Z' | 'a'..='z' => 'A'
    '0'..='9' => '0'
    else => byte
  }
}

// Plain text and numbers by turns, starting with plain text, which may be empty.
fn pieces(text: Str) -> List<Text> {
  var found = List<Text>(), from = 0, at = 0
  while at < text.size {
    if shapes.first_where(it => has_shape(text.bytes[at..], it)) is some(shape) {
      found.extend([text[from..at], text[at..at + shape.size]])
      at += shape.size
      from = at
    } else {
      at += 1
    }
  }

  found + [Text(text[from..])]
}

pub view Prose(text: Str) {
  for i, piece in pieces(text) key i {
    if i % 2 == 0 { "{piece}" } else { <span class="unbroken">{piece}</span> }
  }
}

expect pieces("WP-2041 für 2027-001, not K-MS")
  == ["", "WP-2041", " für ", "2027-001", ", not K-MS"]

test "the pieces make up the text" (text: Text) { expect pieces(text).join("") == text }
