import test_tabs { BrowserTab, css, open_tab }

with test_tabs

fn rows(tab: BrowserTab) -> List<Text> {
  tab.texts(css("#repair-1 .candidate :is(.code, .role, .track, .verdict)"))
    .chunks(4)
    .map(row => row.join(" | "))
}

test "each successor is checked against the car by its own listing" {
  tab = open_tab("/")
  expect rows(tab) == [
    "WP-2041 | same number | Jan 2013 – Jun 2018 | Fits",
    "WP-2186 | successor | Jan 2013 – Dec 2021 | Fits",
    "WP-2310 | successor | Sep 2017 – Dec 2025 | Doesn't fit",
  ]
  expect tab.texts(css(".advice")) == [
    "The newest number, WP-2310, doesn't fit this car. The last in its line that does is WP-2186.",
  ]

  tab.type("Build date", "2017-09-01")
  expect tab.texts(css("#repair-1 .verdict")) == ["Fits", "Fits", "Fits"]
  expect tab.count(css(".advice")) == 0

  tab.type("Build date", "2018-07-01")
  expect tab.texts(css(".advice"))
    == ["WP-2041 isn't listed for this car, so its failure isn't covered."]
}

test "another line of parts is offered when the successor drops the engine" {
  tab = open_tab("/")
  tab.type("Engine", "B16 · 1.6 petrol")
  tab.type(css("#field-old_part-1"), "WP-1120")
  expect rows(tab)[1..] == [
    "WP-1275 | successor | Not listed for the B16 engine | Doesn't fit",
    "WP-1290 | alternative | Jan 2012 – Dec 2025 | Fits",
  ]
}

test "choosing a part fills in the new part, and typing one chooses it" {
  tab = open_tab("/")
  tab.click(css("#repair-1 .candidate:not(.fits) input"))
  expect tab.value(css("#field-new_part-1")) == "WP-2310"
  expect tab.texts(css(".ruling")) == ["Refused", "Accepted"]

  tab.type(css("#field-new_part-1"), "wp2041")
  expect tab.is_checked(css("#repair-1 .candidate:not(.follows) input"))
  expect not tab.is_checked(css("#repair-1 .candidate:not(.fits) input"))
}

test "the car's needle is inside a span just when the part fits" {
  tab = open_tab("/")
  for (built_on, expected) in [
    ("2017-08-31", [true, true, false]),
    ("2017-09-01", [true, true, true]),
    ("2018-06-30", [true, true, true]),
    ("2018-07-01", [false, true, true]),
  ] {
    tab.type("Build date", built_on)
    needle = tab.bounding_boxes(css("#repair-1 .needle"))[0]
    at = needle.x + needle.width / 2.0
    expect tab.bounding_boxes(css("#repair-1 .span")).map(span => span.x < at < span.x + span.width)
      == expected
  }
}

test "leaving a half-typed number doesn't move the parts to choose from" {
  tab = open_tab("/")
  tab.type(css("#field-new_part-1"), "WP-2")
  top = tab.bounding_box(css("#repair-1 .lineage")).y
  tab.focus(css("#field-old_part-1"))
  expect tab.texts(css(".mistake")) == ["No such part number."]
  expect tab.bounding_box(css("#repair-1 .lineage")).y == top
}
