import test_tabs { BrowserTab, css, open_blank_tab, open_tab, wait }
import ./helpers {
  cells_not_found, change_job_card, listed, open_example, record_note, remove_note, send,
  send_the_van, stamp, start_another, tab_with_a_sent_claim, table_rows, totals, write_off,
}

with test_tabs

test "each example comes to what was worked out by hand" {
  tab = open_tab("/")
  open_example(tab, "A successor that doesn't fit")
  open_example(tab, "Out of kilometers, with time to spare")
  open_example(tab, "Three repairs, and one a day too late")
  tab.click("New claim")
  tab.click("All claims")
  expect table_rows(tab, ".claims") == [
    "No registration |  |  | 1 Mar 2027 | Draft | €0.00 | €0.00 |  |  |  | ",
    "L-NW 318 | Water pump, Timing belt kit, Drive belt kit | 0915-3 | 18 Sep 2026 | Complete | €849.70 | €566.90 |  |  |  | ",
    "HH-PK 884 | Water pump, Radiator | N-7720 | 2 Dec 2026 | Complete | €675.80 | €381.50 |  |  |  | ",
    "DO-LE 160 | Water pump | 26-1093 | 7 Oct 2026 | Nothing due | €361.50 | €0.00 |  |  |  | ",
    "K-MS 2041 | Water pump, Thermostat | A-4471 | 25 Nov 2026 | Complete | €611.00 | €468.50 |  |  |  | ",
  ]
}

test "a complete claim with nothing due isn't green" {
  tab = open_tab("/")
  open_example(tab, "A successor that doesn't fit")
  expect listed(tab, [:state]) == ["Nothing due", "Complete"]
  expect tab.texts(css(".claims .badge.success")) == ["Complete"]
}

test "a claim with an incomplete repair is listed as a draft" {
  tab = open_tab("/")
  tab.type(css("#field-failed_km-2"), "")
  tab.click("All claims")
  expect table_rows(tab, ".claims") == [
    "K-MS 2041 | Water pump, Thermostat | A-4471 | 25 Nov 2026 | Draft | €422.10 | €384.60 |  |  |  | ",
  ]
}

test "a search for drafts finds them, and no complete claim" {
  tab = open_tab("/")
  tab.click("New claim")
  tab.click("All claims")
  tab.type(css(".claims input[type=search]"), "draft")
  wait(1s)
  expect listed(tab, [:plate]) == ["No registration"]
}

// German writes October and an amount of over €1,000 differently from the page.
test "a claim is found by whatever its row shows, in any browser's language" {
  tab = open_blank_tab()
  tab.set_language(each("en-US", "de-DE"))
  tab.visit("/")
  open_example(tab, "A successor that doesn't fit")
  tab.type("Time booked", "900")
  tab.click("All claims")
  expect cells_not_found(tab, ".claims") == []
}

test "sent claims are listed with their numbers, and the total doesn't follow the search" {
  tab = tab_with_a_sent_claim()
  send_the_van(open_tab("/"))
  tab.click("All claims")
  van = "HH-PK 884 | Water pump, Radiator | B-1 | 2 Dec 2026 | Sent | €675.80 | €381.50 | 2027-002 | 1 Mar 2027 | €381.50 | "
  expect table_rows(tab, ".claims") == [
    van,
    "K-MS 2041 | Water pump, Thermostat | B-1 | 25 Nov 2026 | Sent | €611.00 | €468.50 | 2027-001 | 1 Mar 2027 | €468.50 | ",
  ]
  expect totals(tab) == ["€850.00", "€0.00"]
  tab.type(css(".claims input[type=search]"), "2027-002")
  wait(1s)
  expect table_rows(tab, ".claims") == [van] and totals(tab) == ["€850.00", "€0.00"]
}

test "a sent claim is found by whatever its row shows, in any browser's language" {
  tab = open_blank_tab()
  tab.set_language(each("en-US", "de-DE"))
  tab.visit("/")
  change_job_card(tab)
  send(tab)
  record_note(tab, "G-1", "400")
  if each(false, true) { write_off(tab) }
  tab.click("All claims")
  expect cells_not_found(tab, ".claims") == []
}

test "the list sorts by number, date of sending and what's outstanding, with unsent claims last" {
  tab = open_tab("/")
  tab.store(:local, "claims", `{"numbers":{"last_serials":[[2027,998]]}}`)
  send_the_van(tab)
  wait(24h * 9)
  start_another(tab)
  send(tab)
  record_note(tab, "G-1", "400", date: "2027-03-10")
  tab.click("New claim")
  tab.click("All claims")
  for column in ["Number", "Sent on"] {
    tab.click(css(".claims th button", text: column))
    expect listed(tab, [:plate]) == ["HH-PK 884", "K-MS 2041", "No registration"]
  }

  tab.click(css(".claims th button", text: "Outstanding"))
  expect listed(tab, [:plate]) == ["K-MS 2041", "HH-PK 884", "No registration"]
}

// The one claim's state, and then the totals.
fn standing(list: BrowserTab) -> Text { (listed(list, [:state]) + totals(list)).join(" ") }

test "a claim's state follows its credit notes and its write-off" {
  tab = tab_with_a_sent_claim()
  list = open_tab("/")
  list.click("All claims")
  record_note(tab, "G-1", "400,00")
  expect standing(list) == "Sent €68.50 €0.00"
  record_note(tab, "G-2", "68.5")
  expect standing(list) == "Paid €0.00 €0.00" and tab.texts(css(".follow-up .badge")) == ["Paid"]
  remove_note(tab, "G-2")
  expect standing(list) == "Sent €68.50 €0.00"
  write_off(tab)
  expect standing(list) == "Written off €0.00 €0.00"
  tab.click("Take back the write-off")
  expect standing(list) == "Sent €68.50 €0.00"
}

// The page is closed meanwhile, so that its clock doesn't have to tick through each minute.
fn reopened(tab: BrowserTab, days_later: Int) -> BrowserTab {
  tab.close()
  wait(24h * days_later)
  later = open_tab("/")
  later.click("All claims")
  later
}

test "a claim is overdue after 30 days, and the numbers start again in a new year" {
  var tab = tab_with_a_sent_claim()
  record_note(tab, "G-1", "400")
  tab = reopened(tab, 30)
  expect standing(tab) == "Sent €68.50 €0.00"
  wait(24h)
  expect standing(tab) == "Overdue €68.50 €68.50"

  tab = reopened(tab, 275)
  send_the_van(tab)
  expect stamp(tab) == ["2028-001", "1 Jan 2028", "€381.50"]
  expect standing(tab) == "Sent Overdue €450.00 €68.50"
  tab.click("Open K-MS 2041")
  write_off(tab)
  expect standing(tab) == "Sent Written off €381.50 €0.00"
}

test "the list sorts by state in the order in which a claim gets on, and not by the alphabet" {
  var tab = open_tab("/")
  change_job_card(tab)
  tab.type("Registration", "K-A 1")
  send(tab)
  tab = reopened(tab, 31)
  for plate in ["K-A 2", "K-A 3", "K-A 4"] {
    start_another(tab, plate: plate)
    send(tab)
    if plate == "K-A 2" { record_note(tab, "G-1", "468.50", date: "2027-04-01") }
  }

  write_off(tab)
  start_another(tab, plate: "K-A 5")
  tab.click("New claim")
  open_example(tab, "A successor that doesn't fit")
  expect totals(tab) == ["€937.00", "€468.50"]
  tab.click(css(".claims th button", text: "State"))
  expect listed(tab, [:state])
    == ["Draft", "Nothing due", "Complete", "Sent", "Overdue", "Written off", "Paid"]
}
