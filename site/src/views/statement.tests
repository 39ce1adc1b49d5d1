import test_tabs { css, open_tab }
import ./helpers { table_rows }

with test_tabs

test "the statement gives the visit, each line and each reduction" {
  tab = open_tab("/")
  tab.click("See the statement")
  expect tab.texts(css(".due p"))
    == ["Amount due", "€468.50", "Before VAT. Time allowed: 3 h 50 min"]
  expect tab.texts(css(".paper dd")) == [
    "Kfz-Werkstatt Sommer, Köln",
    "A-4471",
    "25 Nov 2026",
    "K-MS 2041",
    "Havelwerk Kranich estate",
    "D20, 2.0 diesel",
    "12 Apr 2016",
  ]
  expect tab.texts(css(".repairs p"))[0]
    == "WP-2041 was fitted on 17 Jun 2025 at 118,400 km, and failed on 23 Nov 2026 at 152,900 km. It was replaced by WP-2186. Fault: Coolant leaking from the shaft seal"
  expect tab.texts(css(".repairs p"))[1]
    == "TH-3105 was fitted on 17 Jun 2025 at 118,400 km, and failed on 23 Nov 2026 at 152,900 km. It was replaced by TH-3220. Fault: Stuck open"
  expect table_rows(tab, ".amounts") == [
    "1. Water pump WP-2186 |  |  | €84.60 | €84.60",
    "1. Labor at €90.00 an hour | 225 min | 200 min | €337.50 | €300.00",
    "2. Thermostat TH-3220 |  |  | €38.90 | €38.90",
    "2. Labor at €90.00 an hour | 100 min | 30 min | €150.00 | €45.00",
    "Total | 325 min | 230 min | €611.00 | €468.50",
  ]
  expect tab.texts(css(".cause strong"))
    == ["Over the standard time", "−€37.50", "Labor claimed twice", "−€105.00"]
  expect tab.count(css(".paper .alert")) == 0
}

test "a claim that's half filled in is marked as a draft, on paper and as text" {
  tab = open_tab("/")
  tab.type(css("#field-new_part-1"), "WP-2310")
  tab.type(css("#field-fitted_km-2"), "")
  tab.click("Statement")
  expect tab.count(css(".paper .alert")) == 1
  expect tab.texts(css(".repairs h4"))
    == ["1. Water pump: refused", "2. Incomplete, and not counted"]

  tab.click("Copy as text")
  expect tab.copied() == """
    Warranty claim to Falkenrath Autoteile GmbH (draft, not complete)

    Garage: Kfz-Werkstatt Sommer, Köln
    Job card: A-4471
    Repair date: 25 Nov 2026
    Registration: K-MS 2041
    Model: Havelwerk Kranich estate
    Engine: D20, 2.0 diesel
    Build date: 12 Apr 2016

    1. Water pump: refused
    WP-2041 was fitted on 17 Jun 2025 at 118,400 km, and failed on 23 Nov 2026 at 152,900 km. It was replaced by WP-2310. Fault: Coolant leaking from the shaft seal

    2. Incomplete, and not counted

    1. Water pump WP-2310: €0.00 of €118.00
    1. Labor at €90.00 an hour: €0.00 of €337.50 (0 min allowed of 225 min)
    Total: €0.00 of €455.50 (0 min allowed of 225 min)

    Water pump: Refused, −225 min, −€455.50
    WP-2310 doesn't fit this car, though it succeeds WP-2041. It's listed for D20 cars built Sep 2017 to Dec 2025, and this one is from Apr 2016.
    """
}

test "a printout has the statement, without the page's controls" {
  tab = open_tab("/")
  tab.click("Statement")
  expect tab.is_visible("Print") and tab.is_visible("Claim form")
  tab.set_printing(true)
  expect not tab.is_visible("Print") and not tab.is_visible("Claim form")
  expect tab.is_visible("Signature and stamp")
}

test "a visit that replaces every kind of part is paid each step once, and fits on paper" {
  tab = open_tab("/")
  for index, number in ["TB-5090", "DB-6340", "AL-7400", "RA-8200"] {
    tab.click("Add another repair from this visit")
    for (field, text) in [
      ("fitted_on", "2026-06-01"),
      ("fitted_km", "140000"),
      ("old_part", number),
      ("new_part", number),
    ] {
      tab.type(css("#field-{field}-{index + 3}"), text)
    }
  }

  tab.click("Statement")
  expect table_rows(tab, ".labor").last()
    == "Total | 380 min | 200 min | 30 min | 15 min | 10 min | 45 min | 80 min"
  tab.resize(700, 1000)
  tab.set_printing(true)
  last_column = tab.bounding_box(css(".labor thead th:last-child"))
  expect last_column.x + last_column.width <= 700.0
}

test "the job card and the fault reach the statement" {
  tab = open_tab("/")
  tab.click("Remove repair 2")
  tab.type("Job card (optional)", "B-9")
  tab.type("Fault (optional)", "Cracked housing")
  tab.click("Statement")
  expect tab.texts(css(".paper dd"))[..2] == ["Kfz-Werkstatt Sommer, Köln", "B-9"]
  expect tab.texts(css(".repairs p"))[0].ends_with("WP-2186. Fault: Cracked housing")
}
