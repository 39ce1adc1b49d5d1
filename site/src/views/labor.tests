import test_tabs { css, open_tab }
import ./helpers { open_example, table_rows }

with test_tabs

test "each step is listed once, under the repair that's paid for it" {
  tab = open_tab("/")
  expect tab.texts(css(".labor thead th")) == ["Step", "Standard", "Water pump", "Thermostat"]
  expect table_rows(tab, ".labor") == [
    "Pressure-test the cooling system shared | 10 min | 10 min | already paid",
    "Raise the car shared | 10 min | 10 min | already paid",
    "Drain the coolant shared | 15 min | 15 min | already paid",
    "Intake duct off and on | 10 min |  | 10 min",
    "Drive belt off and on | 15 min | 15 min | ",
    "Engine mount off and on | 25 min | 25 min | ",
    "Timing cover off and on | 20 min | 20 min | ",
    "Timing belt off and on | 40 min | 40 min | ",
    "Swap the water pump | 30 min | 30 min | ",
    "Swap the thermostat | 20 min |  | 20 min",
    "Refill and bleed the coolant shared | 20 min | 20 min | already paid",
    "Road test shared | 15 min | 15 min | already paid",
    "Total | 230 min | 200 min | 30 min",
  ]
}

test "shared steps move to the repair that booked time for them" {
  tab = open_tab("/")
  tab.type(css("#field-minutes-1"), "130")
  rows = table_rows(tab, ".labor")
  expect rows[2] == "Drain the coolant shared | 15 min | already paid | 15 min"
  expect rows.last() == "Total | 230 min | 130 min | 100 min"
}

test "a refused repair has no column, and a step with no time booked says so" {
  tab = open_tab("/")
  tab.type(css("#field-new_part-1"), "WP-2310")
  tab.type(css("#field-minutes-2"), "80")
  expect tab.texts(css(".labor thead th")) == ["Step", "Standard", "Thermostat"]
  expect table_rows(tab, ".labor")[5..] == [
    "Refill and bleed the coolant | 20 min | 15 min",
    "Road test | 15 min | not booked",
    "Total | 100 min | 80 min",
  ]

  tab.click("Remove repair 2")
  expect tab.count(css(".labor")) == 0
}

test "a step's bar is as long as the time that's paid for it" {
  tab = open_tab("/")
  tab.click("Remove repair 1")
  tab.type(css("#field-minutes-2"), "80")
  widths = tab.bounding_boxes(css(".labor .share i")).map(bar => bar.width)
  expect widths.map(width => 10.0 * width / widths[0]) == [10.0, 10.0, 15.0, 10.0, 20.0, 15.0]
}

test "a shared step that nobody booked time for isn't called paid" {
  tab = open_tab("/")
  tab.type(css("#field-minutes-1"), "10")
  tab.type(css("#field-minutes-2"), "10")
  expect table_rows(tab, ".labor")[..3] == [
    "Pressure-test the cooling system shared | 10 min | 10 min | already paid",
    "Raise the car shared | 10 min | already paid | 10 min",
    "Drain the coolant shared | 15 min | not booked | not booked",
  ]
}

test "a step that three repairs share is paid under one of them" {
  tab = open_tab("/")
  open_example(tab, "Three repairs, and one a day too late")
  tab.type(css("#field-fitted_on-3"), "2025-09-15")
  expect table_rows(tab, ".labor")[1]
    == "Raise the car shared | 10 min | 10 min | already paid | already paid"
}

test "a step that another repair was paid only part of isn't called paid" {
  tab = open_tab("/")
  tab.type(css("#field-minutes-1"), "15")
  tab.type(css("#field-minutes-2"), "10")
  expect table_rows(tab, ".labor")[..3] == [
    "Pressure-test the cooling system shared | 10 min | 10 min | already paid",
    "Raise the car shared | 10 min | 5 min | 5 min",
    "Drain the coolant shared | 15 min | not booked | 5 min",
  ]
  expect tab.texts(css(".paid")) == ["€161.00"]
}
