import test_tabs { css, open_tab, wait }

with test_tabs

test "what's typed is still there after a reload" {
  tab = open_tab("/")
  tab.type("Garage", "Auto Lenz")
  tab.type("Build date", "2019-02-03")
  tab.reload()
  expect tab.value("Garage") == "Auto Lenz" and tab.value("Build date") == "2019-02-03"
}

test "a model offers only its own engines" {
  tab = open_tab("/")
  tab.type("Model", "Havelwerk Lerche hatchback")
  expect tab.texts(css("#field-engine-0 option"))
    == ["Choose…", "B14 · 1.4 petrol", "B16 · 1.6 petrol"]
  expect tab.value("Engine") == ""
}

test "tomorrow is the future until it comes" {
  tab = open_tab("/")
  tab.type("Repair date", "2027-03-02")
  expect tab.texts(css(".mistake")) == ["That's in the future."]
  wait(24h)
  expect tab.count(css(".mistake")) == 0
}

test "a date can be corrected key by key, without losing its other parts" {
  tab = open_tab("/")

  // Asking about layout moves the test to Chromium, whose date fields have parts.
  expect tab.bounding_box("Build date").width > 0.0
  tab.focus("Build date")
  for key in ["backspace", "0", "7", "2", "5", "2", "0", "1", "8"] { tab.press(key) }
  expect tab.value("Build date") == "2018-07-25"
  tab.focus("Garage")
  tab.focus("Build date")
  for key in ["backspace", "0", "9"] { tab.press(key) }
  tab.reload()
  expect tab.value("Build date") == "2018-09-25"
}
