import test_tabs { BrowserTab, css, open_tab }
import ./helpers { open_example }

with test_tabs

test "a repair is filled in from nothing, and is then accepted" {
  tab = open_tab("/")
  tab.click("Add another repair from this visit")
  expect tab.is_focused(css("#field-old_part-3"))
  expect tab.value(css("#field-failed_on-3")) == "2026-11-23"
  expect tab.texts(css(".ruling")) == ["Accepted", "Accepted", "Incomplete"]

  tab.type(css("#field-old_part-3"), "al 74")
  expect tab.count(css(".mistake")) == 0
  tab.press("enter")
  expect tab.value(css("#field-old_part-3")) == "AL-7400"
  tab.type(css("#field-new_part-3"), "al7400")
  tab.type(css("#field-fitted_on-3"), "2026-01-05")
  tab.type(css("#field-fitted_km-3"), "130.000")
  expect tab.texts(css(".repair h2")) == ["Water pump", "Thermostat", "Alternator"]
  expect tab.texts(css(".ruling")) == ["Accepted", "Accepted", "Accepted"]
}

test "a half-typed part number is a mistake once it's left" {
  tab = open_tab("/")
  tab.type(css("#field-old_part-1"), "WP-20")
  tab.focus("Garage")
  expect tab.texts(css(".mistake")) == ["No such part number."]
  expect tab.texts(css(".ruling")) == ["Incomplete", "Accepted"]
}

test "a step that wasn't done comes off the standard time" {
  tab = open_tab("/")
  tab.click("10 of 10 standard steps done, worth 200 min")
  tab.click(css("#repair-1 [aria-label='Road test']"))
  expect tab.texts(css("#repair-1 summary")) == ["9 of 10 standard steps done, worth 185 min"]
  expect tab.attribute(css("#field-minutes-1"), "placeholder") == "185"
  expect tab.is_disabled("Swap the water pump")
  tab.click(css("#repair-1 [aria-label='Road test']"))
  expect tab.texts(css("#repair-1 summary")) == ["10 of 10 standard steps done, worth 200 min"]
}

test "a removed repair comes back to its place with Undo" {
  tab = open_tab("/")
  tab.click("Remove repair 1")
  expect tab.texts(css(".repair h2")) == ["Thermostat"]
  tab.click("Undo")
  expect tab.texts(css(".repair h2")) == ["Water pump", "Thermostat"]
  expect tab.value(css("#field-minutes-1")) == "225"
}

test "two removed repairs come back in order, whichever is undone first" {
  tab = open_tab("/")
  tab.click("Remove repair 1")
  tab.click("Remove repair 1")
  tab.click(css(".toast:nth-of-type({each(1, 2)}) button", text: "Undo"))
  tab.click("Undo")
  expect tab.texts(css(".repair h2")) == ["Water pump", "Thermostat"]
}

test "a refused repair shows every one of its reasons" {
  tab = open_tab("/")
  tab.type(css("#field-failed_km-1"), "180000")
  tab.type(css("#field-failed_km-2"), "178400")
  tab.type(css("#field-new_part-1"), "WP-4415")
  expect tab.texts(css("#repair-1 .refusal p")) == [
    "The 60,000 km cover ended at 178,400 km, 1,600 km before the part failed.",
    "WP-4415 doesn't fit this car. It isn't listed for the D20 engine.",
  ]
}

test "a pump on an engine with a chain has its own steps, and each is unticked by itself" {
  tab = open_tab("/")
  open_example(tab, "Out of kilometers, with time to spare")
  tab.click(css("#repair-1 summary", text: "8 of 8 standard steps done, worth 130 min"))
  tab.click(css("#repair-1 [aria-label='Fan shroud off and on']"))
  tab.click(css("#repair-1 [aria-label='Raise the car']"))
  expect tab.texts(css("#repair-1 summary")) == ["6 of 8 standard steps done, worth 105 min"]
}

// The mileage fields that are marked, in a claim of up to three repairs.
fn marked(tab: BrowserTab) -> List<Text> {
  fields: List<Text> = [
    "fitted_km-1", "failed_km-1", "fitted_km-2", "failed_km-2", "fitted_km-3", "failed_km-3",
  ]
  fields.filter(field => tab.count(css("#field-{field}[aria-invalid=true]")) > 0)
}

test "correcting one repair's mileage doesn't leave the other paid at the old one" {
  tab = open_tab("/")
  tab.type(css("#field-failed_km-1"), "252,900")
  expect tab.texts(css(".paid")) == ["€0.00"] and tab.is_visible("So far, Falkenrath pays")
  expect tab.texts(css(".ruling")) == ["Incomplete", "Incomplete"]
  expect marked(tab) == ["failed_km-1", "failed_km-2"]
  expect tab.texts(css(".mistake")) == [
    "That disagrees with repair 2, which has 152,900 km on 23 Nov 2026.",
    "That disagrees with repair 1, which has 252,900 km on 23 Nov 2026.",
  ]

  tab.type(css("#field-failed_km-2"), "252,900")
  expect tab.texts(css(".paid, .asked")) == ["€0.00", "of €611.00 claimed"]
  expect tab.is_visible("Falkenrath pays") and tab.count(css(".mistake")) == 0
  refusal = "The 60,000 km cover ended at 178,400 km, 74,500 km before the part failed."
  expect tab.texts(css(".refusal p")) == [refusal, refusal]
}

test "a repair that agrees with two that disagree still counts, on a draft" {
  tab = open_tab("/")
  open_example(tab, "Three repairs, and one a day too late")
  tab.type(css("#field-failed_km-2"), "116,000")
  tab.type(css("#field-failed_km-3"), "119,000")
  expect marked(tab) == ["failed_km-2", "failed_km-3"]
  expect tab.texts(css(".ruling")) == ["Accepted", "Incomplete", "Incomplete"]
  tab.click("Statement")
  expect tab.texts(css(".amount")) == ["€418.00"] and tab.count(css(".paper .alert")) == 1
}

test "a mark names a repair by its number on the form, after another is removed" {
  tab = open_tab("/")
  open_example(tab, "Three repairs, and one a day too late")
  tab.click("Remove repair 1")
  tab.type(css("#field-fitted_km-3"), "99,000")
  expect marked(tab) == ["fitted_km-2", "fitted_km-3"]
  expect tab.texts(css(".mistake")) == [
    "That disagrees with repair 2, which has 99,000 km on 14 Sep 2025.",
    "That disagrees with repair 1, which has 96,000 km on 14 Sep 2025.",
  ]
}
