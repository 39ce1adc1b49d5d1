import test_tabs { css, open_tab }

with test_tabs

test "a repair is filled in from nothing, and is then accepted" {
  tab = open_tab("/")
  tab.click("Add another repair from this visit")
  expect tab.is_focused(css("#field-old_part-3"))
  expect tab.value(css("#field-failed_on-3")) == "2026-11-23"
  expect tab.texts(css(".ruling")) == ["Accepted", "Accepted", "Incomplete"]

  tab.type(css("#field-old_part-3"), "al 74")
  expect tab.count(css(".mistake")) == 0
  tab.press("enter")
  expect tab.value(css("#field-old_part-3")) == "AL-7400"
  tab.type(css("#field-new_part-3"), "al7400")
  tab.type(css("#field-fitted_on-3"), "2026-01-05")
  tab.type(css("#field-fitted_km-3"), "130.000")
  expect tab.texts(css(".repair h2")) == ["Water pump", "Thermostat", "Alternator"]
  expect tab.texts(css(".ruling")) == ["Accepted", "Accepted", "Accepted"]
}

test "a half-typed part number is a mistake once it's left" {
  tab = open_tab("/")
  tab.type(css("#field-old_part-1"), "WP-20")
  tab.focus("Garage")
  expect tab.texts(css(".mistake")) == ["No such part number."]
  expect tab.texts(css(".ruling")) == ["Incomplete", "Accepted"]
}

test "a step that wasn't done comes off the standard time" {
  tab = open_tab("/")
  tab.click("10 of 10 standard steps done, worth 200 min")
  tab.click(css("#repair-1 [aria-label='Road test']"))
  expect tab.texts(css("#repair-1 summary")) == ["9 of 10 standard steps done, worth 185 min"]
  expect tab.attribute(css("#field-minutes-1"), "placeholder") == "185"
  expect tab.is_disabled("Swap the water pump")
  tab.click(css("#repair-1 [aria-label='Road test']"))
  expect tab.texts(css("#repair-1 summary")) == ["10 of 10 standard steps done, worth 200 min"]
}

test "a removed repair comes back to its place with Undo" {
  tab = open_tab("/")
  tab.click("Remove repair 1")
  expect tab.texts(css(".repair h2")) == ["Thermostat"]
  tab.click("Undo")
  expect tab.texts(css(".repair h2")) == ["Water pump", "Thermostat"]
  expect tab.value(css("#field-minutes-1")) == "225"
}

test "two removed repairs come back in order, whichever is undone first" {
  tab = open_tab("/")
  tab.click("Remove repair 1")
  tab.click("Remove repair 1")
  tab.click(css(".toast:nth-of-type({each(1, 2)}) button", text: "Undo"))
  tab.click("Undo")
  expect tab.texts(css(".repair h2")) == ["Water pump", "Thermostat"]
}
