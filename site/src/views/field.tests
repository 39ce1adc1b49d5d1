import test_tabs { BrowserTab, css, open_tab }

with test_tabs

// Asking about layout moves a test to Chromium, whose date fields have a month, a day and a year.
fn open_in_chromium() -> BrowserTab {
  tab = open_tab("/")
  expect tab.bounding_box("Build date").width > 0.0
  tab
}

fn press_keys(tab: BrowserTab, field: Str, keys: Str) {
  tab.focus(field)
  for key in keys.words() { tab.press(key) }
}

// On the way to 31 November the field holds 3 November, which is within the pump's cover.
test "a failure on a day that doesn't exist isn't paid as one on another day" {
  tab = open_in_chromium()
  tab.type(css("#field-fitted_on-1"), "2024-11-15")
  expect tab.texts(css(".ruling")) == ["Refused", "Accepted"]

  press_keys(tab, css("#field-failed_on-1"), "1 1 3 1")
  tab.click("Statement")
  expect tab.texts(css(".repairs h4"))
    == ["1. Incomplete, and not counted", "2. Thermostat: accepted"]
  expect tab.texts(css(".amount")) == ["€188.90"] and tab.count(css(".paper .alert")) == 1
}

fn still_needed(tab: BrowserTab) -> List<Text> { tab.texts(css(".to-do button")) }

// The keys give a day that the month lacks, a leap day in a common year, a year of two digits, and
// a date that has lost each of its parts.
const spoiling_keys: List<Text> = [
  "0 4 3 1",
  "0 2 2 9 2 0 2 5",
  "0 6 1 7 2 3",
  "backspace",
  "right backspace",
  "right right backspace",
]

test "the claim has the date that a field shows, and asks for one while the field shows none" {
  set_time_limit(120s)
  tab = open_in_chromium()
  tab.click("Remove repair 2")
  labels = tab.texts(css("label:has(+ input[type=date])"))
  expect labels.size == tab.count(css("input[type=date]")) and labels.size > 0

  for label in labels {
    date = tab.value(label)
    for keys in spoiling_keys {
      press_keys(tab, label, keys)
      tab.focus("Garage")
      expect still_needed(tab) == [label]

      tab.type(label, date)
      tab.focus("Garage")
      expect still_needed(tab) == [] and tab.texts(css(".paid")) == ["€384.60"]
    }
  }
}

test "a date field follows what another tab enters, even after it was left with no date" {
  (tab, other) = (open_in_chromium(), open_tab("/"))
  press_keys(tab, "Repair date", "1 1 3 1")
  tab.focus("Garage")
  expect other.value("Repair date") == ""

  other.type("Repair date", "2026-11-30")
  expect tab.value("Repair date") == "2026-11-30"

  // The field that someone is in catches up when they leave it.
  tab.type("Repair date", "2026-11-27")
  other.focus("Garage")
  expect other.value("Repair date") == "2026-11-27"
}
