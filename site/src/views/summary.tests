import test_tabs { BrowserTab, css, open_tab }
import ./helpers { summary }

with test_tabs

// The time booked, the time allowed and the parts paid.
fn breakdown(tab: BrowserTab) -> List<Text> { tab.texts(css("#summary dd")) }

fn cuts(tab: BrowserTab) -> List<Text> { tab.texts(css("#summary .cause > *")) }

// The parts are €84.60 and €38.90, and a minute is €1.50.
test "the first claim is cut for time over the standard, and for shared steps" {
  tab = open_tab("/")
  expect summary(tab) == "Falkenrath pays €468.50 of €611.00 claimed"
  expect breakdown(tab) == ["5 h 25 min", "3 h 50 min", "€123.50"]
  expect cuts(tab) == [
    "Over the standard time", "−€37.50", "Water pump", "−25 min",
    "Labor claimed twice", "−€105.00", "Thermostat", "−70 min",
  ]

  widths = tab.bounding_boxes(css("#summary .bar span")).map(box => box.width)
  expect widths.map(width => (325.0 * width / widths.sum()).round()) == [230.0, 25.0, 70.0]
}

test "the thermostat is paid in full when the pump is out of cover" {
  tab = open_tab("/")
  tab.type(css("#field-failed_km-1"), "178400")
  tab.type(css("#field-failed_km-2"), "178400")
  expect tab.texts(css(".ruling")) == ["Accepted", "Accepted"]
  tab.type(css("#field-failed_km-1"), "178401")
  expect summary(tab) == "Falkenrath pays €188.90 of €611.00 claimed"
  expect breakdown(tab) == ["5 h 25 min", "1 h 40 min", "€38.90"]
  expect cuts(tab) == ["Refused", "−€422.10", "Water pump", "−225 min"]
  expect tab.texts(css(".reason"))
    == ["The 60,000 km cover ended at 178,400 km, 1 km before the part failed."]
}

test "a garage that books the shared work once is paid in full, whichever repair has it" {
  tab = open_tab("/")
  tab.type(css("#field-minutes-1"), "130")
  expect summary(tab) == "Falkenrath pays €468.50 of €468.50 claimed"
  expect tab.is_visible("There are no reductions. The claim is paid in full.")
}

test "what's missing is listed, and each item leads to its field" {
  tab = open_tab("/")
  tab.type("Garage", "")
  tab.type(css("#field-fitted_km-2"), "118.4")
  expect tab.texts(css(".to-do li > *"))
    == ["Vehicle and visit", "Garage", "Repair 2", "Mileage at fitting"]
  expect summary(tab) == "So far, Falkenrath pays €384.60 of €422.10 claimed"
  tab.click("Go to Mileage at fitting, in Repair 2")
  expect tab.is_focused(css("#field-fitted_km-2"))
}

test "a claim with no repairs asks for one" {
  tab = open_tab("/")
  tab.click("Remove repair 2")
  tab.click("Remove repair 1")
  expect tab.texts(css(".to-do li")) == ["At least one repair"]
  expect summary(tab) == "So far, Falkenrath pays €0.00 of €0.00 claimed"
  expect breakdown(tab) == ["0 min", "0 min", "€0.00"]
}
