test "a part number is found however it's spaced or capitalized" {
  expect find_part(each("WP-2041", "wp2041", " Wp 2041 ", "WP.20.41", "WP–2041")) == :wp2041
  expect find_part(each("", "WP-204", "WP-20411", "2041", "WP-2041ä")) is none
}

test "each part is found by its own number" (part: Part) { expect find_part(part.number) == part }

test "a search goes by number or by kind" {
  expect search("wp 2") == [:wp2041, :wp2186, :wp2310]
  expect search("thermo") == [:th1510, :th3105, :th3220]
  expect search("").size == Part.all.size
  expect search("wiper").is_empty()
}

// The page shows one span of build months for a part and an engine.
test "each part is listed, and at most once for an engine" {
  part = each(Part.all)
  engine = each(Engine.all)
  expect listings.any(line => line.part == part)
  expect listings.count(line => line.part == part and line.engine == engine) <= 1
}
