// Bringing back a claim that was deleted, or a repair that was removed.
import test_tabs { css, open_tab }
import ../views/helpers { open_example, table_rows, undo }

with test_tabs

test "a deleted claim comes back with Undo" {
  tab = open_tab("/")
  tab.click("All claims")
  tab.click("Delete K-MS 2041")
  expect tab.is_visible("There are no claims yet. Start a new one, or open an example.")
  tab.click("Claim form")
  expect tab.is_visible("No claim is open")
  tab.click("Undo")
  expect tab.value("Registration") == "K-MS 2041"
}

test "Undo puts a repair back in its own claim, though another is open" {
  tab = open_tab("/")
  tab.click("Remove repair 2")
  open_example(tab, "A successor that doesn't fit")
  tab.click("Undo")
  expect tab.texts(css(".repair h2")) == ["Water pump"]
  tab.click("All claims")
  tab.click("Open K-MS 2041")
  expect tab.texts(css(".repair h2")) == ["Water pump", "Thermostat"]
}

test "a repair isn't lost by pressing its Undo while its claim is deleted" {
  tab = open_tab("/")
  tab.click("Remove repair 2")
  tab.click("All claims")
  tab.click("Delete K-MS 2041")
  undo(tab, "Repair 2")
  undo(tab, "The claim was deleted.")
  expect tab.count(css(".toast"), showing: "Repair 2") == 1
  undo(tab, "Repair 2")
  expect table_rows(tab, ".claims") == [
    "K-MS 2041 | Water pump, Thermostat | A-4471 | 25 Nov 2026 | Complete | €611.00 | €468.50 |  |  |  | ",
  ]
}

test "pressing every Undo that's offered brings everything back, in any order and from any tab" {
  set_time_limit(120s)
  tab = open_tab("/")
  deleting = if each(false, true) { open_tab("/") } else { tab }
  tab.type("Job card (optional)", "B-9")
  before = tab.stored(:local, "claims")

  for number in [2, 1] { tab.click("Remove repair {number}") }
  deleting.click("All claims")
  deleting.click("Delete K-MS 2041")

  var order: List<Text> = ["Repair 1"]
  order.insert(each(0, 1), "Repair 2")
  order.insert(each(0, 1, 2), "The claim was deleted.")
  for showing in order + order {
    offering = if showing.starts_with("Repair") { tab } else { deleting }
    if offering.count(css(".toast"), showing: showing) > 0 { undo(offering, showing) }
  }

  expect tab.count(css(".toast")) == 0 and tab.stored(:local, "claims") == before
}
