import test_tabs { BrowserTab, css, open_tab }

with test_tabs

// Asking about layout moves a test to Chromium, whose date fields have a month, a day and a year.
fn open_in_chromium() -> BrowserTab {
  tab = open_tab("/")
  expect tab.bounding_box("Build date").width > 0.0
  tab
}

fn press_keys(tab: BrowserTab, field: Str, keys: Str) {
  tab.focus(field)
  for key in keys.words() { tab.press(key) }
}

// On the way to 31 November the field holds 3 November, which is within the pump's cover.
test "a failure on a day that doesn't exist isn't paid as one on another day" {
  tab = open_in_chromium()
  tab.type(css("#field-fitted_on-1"), "2024-11-15")
  expect tab.texts(css(".ruling")) == ["Refused", "Accepted"]

  press_keys(tab, css("#field-failed_on-1"), "1 1 3 1")
  tab.click("Statement")
  expect tab.texts(css(".repairs h4"))
    == ["1. Incomplete, and not counted", "2. Thermostat: accepted"]
  expect tab.texts(css(".amount")) == ["€188.90"] and tab.count(css(".paper .alert")) == 1
}
