// Starting a claim, from nothing or from an example.
import test_tabs { css, open_tab }
import ../views/helpers { fill_in, listed, open_example }

with test_tabs

test "a new claim is filled in from nothing, and the next one remembers the garage" {
  tab = open_tab("/")
  tab.click("New claim")
  expect tab.value("Garage") == ""
  fill_in(tab, [
    ("Registration", "m-xy 77"),
    ("Model", "Oderland Dachs van"),
    ("Engine", "K22 · 2.2 diesel"),
    ("Build date", "2017-05-02"),
    ("Garage", "Auto Lenz"),
    ("Failed part", "wp4400"),
    ("New part", "wp4415"),
    ("Fitted on", "2025-02-27"),
    ("Mileage at fitting", "90.000"),
    ("Failed on", "2027-02-27"),
    ("Mileage at failure", "150.000"),
  ])

  // The pump is €99.30, and with a timing chain the job's standard time is 130 minutes.
  tab.reload()
  expect tab.is_visible("Falkenrath pays") and tab.texts(css(".paid")) == ["€294.30"]

  tab.click("New claim")
  expect tab.value("Garage") == "Auto Lenz" and tab.value("Registration") == ""
  expect listed(tab, [:plate]) == ["No registration", "M-XY 77", "K-MS 2041"]
}

test "starting the same claim twice files it once, and never overwrites an edited one" {
  tab = open_tab("/")
  tab.double_click("New claim")
  for _ in 0..2 { open_example(tab, "A successor that doesn't fit") }
  tab.type("Registration", "K-AA 1")
  open_example(tab, "A successor that doesn't fit")
  expect listed(tab, [:plate]) == ["DO-LE 160", "K-AA 1", "No registration", "K-MS 2041"]
  tab.click("Open K-AA 1")
  expect tab.value("Registration") == "K-AA 1"
}
