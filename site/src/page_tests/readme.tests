// README.md's worked example. If a figure here changes, change it there too.
import test_tabs { css, open_tab }
import ../views/helpers { balance, fill_in, newest, send, stamp, summary, totals }

with test_tabs

test "one claim goes from New claim to its credit notes, as README.md shows" {
  tab = open_tab("/")
  tab.click("New claim")
  fill_in(tab, [
    ("Registration", "K-AB 123"),
    ("Model", "Havelwerk Kranich estate"),
    ("Engine", "D20 · 2.0 diesel"),
    ("Build date", "2016-04-12"),
    ("Garage", "Auto Lenz"),
    ("Repair date", "2026-11-25"),
    ("Failed part", "WP-2041"),
    ("New part", "WP-2186"),
    ("Fitted on", "2025-06-17"),
    ("Mileage at fitting", "118400"),
    ("Failed on", "2026-11-23"),
    ("Mileage at failure", "152900"),
    ("Time booked", "225"),
  ])
  tab.click("Add another repair from this visit")
  fill_in(tab, [
    (css("#field-old_part-2"), "TH-3105"),
    (css("#field-new_part-2"), "TH-3220"),
    (css("#field-fitted_on-2"), "2025-06-17"),
    (css("#field-fitted_km-2"), "118400"),
    (css("#field-minutes-2"), "100"),
  ])
  expect summary(tab) == "Falkenrath pays €468.50 of €611.00 claimed"
  expect tab.texts(css("#summary dd")) == ["5 h 25 min", "3 h 50 min", "€123.50"]
  expect tab.texts(css("#summary .cause > *")) == [
    "Over the standard time", "−€37.50", "Water pump", "−25 min",
    "Labor claimed twice", "−€105.00", "Thermostat", "−70 min",
  ]

  send(tab)
  expect stamp(tab) == ["2027-001", "1 Mar 2027", "€468.50"]
  fill_in(tab, [("Credit note number", "G-1"), ("Amount before VAT", "400")])
  tab.click("Record credit note")
  expect balance(tab)[2] == "€68.50" and totals(tab)[0] == "€68.50"

  tab.click("Statement")
  fill_in(tab, [("Credit note number", "G-2"), ("Amount before VAT", "68,50")])
  tab.click("Record credit note")
  expect balance(tab)[2] == "€0.00" and newest(tab)[0] == "Paid"
}
