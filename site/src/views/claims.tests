import test_tabs { BrowserTab, css, open_blank_tab, open_tab, wait }
import ./helpers {
  cells_not_found, change_job_card, fill_in, listed, open_example, record_note, remove_note, send,
  send_the_van, stamp, start_another, summary, tab_with_a_sent_claim, table_rows, totals, undo,
  withdraw, write_off,
}

with test_tabs

test "each example comes to what was worked out by hand" {
  tab = open_tab("/")
  open_example(tab, "A successor that doesn't fit")
  open_example(tab, "Out of kilometers, with time to spare")
  open_example(tab, "Three repairs, and one a day too late")
  tab.click("New claim")
  tab.click("All claims")
  expect table_rows(tab, ".claims") == [
    "No registration |  |  | 1 Mar 2027 | Draft | €0.00 | €0.00 |  |  |  | ",
    "L-NW 318 | Water pump, Timing belt kit, Drive belt kit | 0915-3 | 18 Sep 2026 | Complete | €849.70 | €566.90 |  |  |  | ",
    "HH-PK 884 | Water pump, Radiator | N-7720 | 2 Dec 2026 | Complete | €675.80 | €381.50 |  |  |  | ",
    "DO-LE 160 | Water pump | 26-1093 | 7 Oct 2026 | Nothing due | €361.50 | €0.00 |  |  |  | ",
    "K-MS 2041 | Water pump, Thermostat | A-4471 | 25 Nov 2026 | Complete | €611.00 | €468.50 |  |  |  | ",
  ]
}

test "a complete claim with nothing due isn't green" {
  tab = open_tab("/")
  open_example(tab, "A successor that doesn't fit")
  expect listed(tab, [:state]) == ["Nothing due", "Complete"]
  expect tab.texts(css(".claims .badge.success")) == ["Complete"]
}

test "a claim with an incomplete repair is listed as a draft" {
  tab = open_tab("/")
  tab.type(css("#field-failed_km-2"), "")
  tab.click("All claims")
  expect table_rows(tab, ".claims") == [
    "K-MS 2041 | Water pump, Thermostat | A-4471 | 25 Nov 2026 | Draft | €422.10 | €384.60 |  |  |  | ",
  ]
}

test "a search for drafts finds them, and no complete claim" {
  tab = open_tab("/")
  tab.click("New claim")
  tab.click("All claims")
  tab.type(css(".claims input[type=search]"), "draft")
  wait(1s)
  expect listed(tab, [:plate]) == ["No registration"]
}

// German writes October and an amount of over €1,000 differently from the page.
test "a claim is found by whatever its row shows, in any browser's language" {
  tab = open_blank_tab()
  tab.set_language(each("en-US", "de-DE"))
  tab.visit("/")
  open_example(tab, "A successor that doesn't fit")
  tab.type("Time booked", "900")
  tab.click("All claims")
  expect cells_not_found(tab, ".claims") == []
}

// The first example's visit, with the pump on the first claim and the thermostat on a second.
fn split_the_visit(tab: BrowserTab) {
  tab.click("Remove repair 2")
  tab.click("New claim")
  fill_in(tab, [
    ("Registration", "k ms2041"),
    ("Model", "Havelwerk Kranich estate"),
    ("Engine", "D20 · 2.0 diesel"),
    ("Build date", "2016-04-12"),
    ("Garage", "Kfz-Werkstatt Sommer, Köln"),
    ("Repair date", "2026-11-25"),
    ("Failed part", "TH-3105"),
    ("New part", "TH-3220"),
    ("Fitted on", "2025-06-17"),
    ("Mileage at fitting", "118,400"),
    ("Failed on", "2026-11-23"),
    ("Mileage at failure", "152,900"),
    ("Time booked", "100"),
  ])
}

test "a visit that's split into two claims isn't paid its shared labor twice" {
  tab = open_tab("/")
  split_the_visit(tab)
  tab.click("All claims")
  expect table_rows(tab, ".claims") == [
    "K MS2041 | Thermostat |  | 25 Nov 2026 | Draft | €0.00 | €0.00 |  |  |  | ",
    "K-MS 2041 | Water pump | A-4471 | 25 Nov 2026 | Complete | €422.10 | €384.60 |  |  |  | ",
  ]
}

const notice = "This visit already has a claim, and these repairs belong on that one."

const nothing_due = "So far, Falkenrath pays €0.00 of €0.00 claimed"

test "a later claim's form says that the visit has a claim, and opens that one" {
  tab = open_tab("/")
  split_the_visit(tab)
  tab.reload()
  expect summary(tab) == nothing_due and tab.is_visible(notice)
  expect tab.texts(css(".ruling")) == ["Not counted"]
  expect tab.texts(css(".to-do li")) == ["Enter these repairs on the visit's first claim"]
  expect tab.value("Registration") == "k ms2041" and tab.value("New part") == "TH-3220"

  tab.click("Open that claim")
  expect summary(tab) == "Falkenrath pays €384.60 of €422.10 claimed" and not tab.is_visible(notice)
}

test "a later claim's statement says so too, on the screen, on paper and as text" {
  tab = open_tab("/")
  split_the_visit(tab)
  tab.click("Statement")
  tab.click("Copy as text")
  expect tab.copied() == """
    Warranty claim to Falkenrath Autoteile GmbH (draft, not complete)

    {notice}

    Garage: Kfz-Werkstatt Sommer, Köln
    Job card: —
    Repair date: 25 Nov 2026
    Registration: K MS2041
    Model: Havelwerk Kranich estate
    Engine: D20, 2.0 diesel
    Build date: 12 Apr 2016

    1. Not counted

    Total: €0.00 of €0.00 (0 min allowed of 0 min)
    """

  tab.set_printing(each(false, true))
  expect tab.is_visible("This is a draft. {notice}")
  expect tab.texts(css(".amount, .repairs h4")) == ["€0.00", "1. Not counted"]
}

test "a claim for another day or another car stands by itself" {
  tab = open_tab("/")
  split_the_visit(tab)
  tab.type("Repair date", "2026-11-26")
  expect summary(tab) == "Falkenrath pays €188.90 of €188.90 claimed"
  tab.type("Repair date", "2026-11-25")
  expect summary(tab) == nothing_due
  tab.type("Registration", "K-MS 2042")
  expect summary(tab) == "Falkenrath pays €188.90 of €188.90 claimed"
}

test "a later claim follows at once when another tab deletes, brings back or changes the first" {
  tab = open_tab("/")
  split_the_visit(tab)
  other = open_tab("/")
  tab.click("All claims")
  tab.click("Delete K-MS 2041")
  expect summary(other) == "Falkenrath pays €188.90 of €188.90 claimed"
  expect table_rows(tab, ".claims")
    == ["K MS2041 | Thermostat |  | 25 Nov 2026 | Complete | €188.90 | €188.90 |  |  |  | "]

  undo(tab, "The claim was deleted.")
  expect summary(other) == nothing_due
  expect listed(tab, [:state, :allowed]) == ["Draft", "€0.00", "Complete", "€384.60"]

  tab.click("Open K-MS 2041")
  tab.type("Registration", "K-MS 2042")
  expect summary(other) == "Falkenrath pays €188.90 of €188.90 claimed"
}

test "an example shows its own figures until it's changed" {
  tab = open_tab("/")
  tab.type(css("#field-minutes-1"), "200")
  open_example(tab, "Two repairs that share work")
  expect summary(tab) == "Falkenrath pays €468.50 of €611.00 claimed"
  expect listed(tab, [:state, :allowed]) == ["Complete", "€468.50", "Complete", "€468.50"]

  tab.click("Claim form")
  tab.type("Job card (optional)", "B-9")
  expect summary(tab) == nothing_due
  expect listed(tab, [:state, :allowed]) == ["Draft", "€0.00", "Complete", "€468.50"]
}

test "of three tabs on one visit, the one that started first stands, though it typed last" {
  tabs = [open_tab("/"), open_tab("/"), open_tab("/")]
  for tab in tabs { open_example(tab, "Two repairs that share work") }
  for index, tab in reverse tabs { tab.type("Job card (optional)", "Tab {index + 1}") }
  expect tabs.map(tab => summary(tab))
    == ["Falkenrath pays €468.50 of €611.00 claimed", nothing_due, nothing_due]
  tabs[2].click("Open that claim")
  expect tabs[2].value("Job card (optional)") == "Tab 1"
}

test "a new claim doesn't get ahead of a visit's claim by reusing one that was left blank" {
  tab = open_tab("/")
  tab.click("New claim")
  open_example(tab, "A successor that doesn't fit")
  tab.type("Job card (optional)", "B-9")
  tab.click("New claim")
  tab.type("Registration", "DO-LE 160")
  tab.type("Repair date", "2026-10-07")
  expect tab.is_visible(notice)
  tab.click("Open that claim")
  expect tab.value("Job card (optional)") == "B-9"
}

test "a sent claim stands for its visit against an older one, until it's withdrawn" {
  older = open_tab("/")
  older.type("Registration", "K-MS 2042")
  tab = open_tab("/")
  start_another(tab)
  send(tab)
  older.type("Registration", "k ms2041")
  expect summary(older) == nothing_due and older.is_visible(notice)
  expect older.texts(css(".to-do li"))
    == ["Withdraw the visit's sent claim, and put all its repairs on one claim"]

  older.click("Open that claim")
  expect stamp(older) == ["2027-001", "1 Mar 2027", "€468.50"]
  expect listed(tab, [:state, :allowed]) == ["Sent", "€468.50", "Draft", "€0.00"]
  expect totals(tab) == ["€468.50", "€0.00"]
  withdraw(older)
  expect totals(tab) == ["€0.00", "€0.00"]
  expect listed(tab, [:state, :allowed]) == ["Draft", "€0.00", "Complete", "€468.50"]
}

// One visit on two claims, in the layout that's already in people's browsers.
const saved_earlier = `{"files":[`
  + `{"id":1,"form":{"garage":"Auto Lenz","job_card":"A-1","repaired_on":"2026-11-25","plate":"K-MS 2041","model":"kranich","engine":"d20","built_on":"2016-04-12","entries":[{"id":1,"old_part":"WP-2041","new_part":"WP-2186","fault":"","fitted_on":"2025-06-17","fitted_km":"118,400","failed_on":"2026-11-23","failed_km":"152,900","minutes":"225","skipped":[]}],"next_id":3}},`
  + `{"id":2,"form":{"garage":"Auto Lenz","job_card":"A-2","repaired_on":"2026-11-25","plate":"k ms2041","model":"kranich","engine":"d20","built_on":"2016-04-12","entries":[{"id":1,"old_part":"TH-3105","new_part":"TH-3220","fault":"","fitted_on":"2025-06-17","fitted_km":"118,400","failed_on":"2026-11-23","failed_km":"152,900","minutes":"100","skipped":[]}],"next_id":2}}`
  + `],"next_id":3,"last_opened":2}`

test "claims that were saved earlier still open, and are compared without being rewritten" {
  tab = open_tab("/")
  tab.store(:local, "claims", saved_earlier)
  tab.reload()
  expect tab.value("Job card (optional)") == "A-2" and summary(tab) == nothing_due
  expect tab.stored(:local, "claims") == saved_earlier
  tab.click("Open that claim")
  expect summary(tab) == "Falkenrath pays €384.60 of €422.10 claimed"
  expect listed(tab, [:state]) == ["Draft", "Complete"] and totals(tab) == ["€0.00", "€0.00"]
}

test "sent claims are listed with their numbers, and the total doesn't follow the search" {
  tab = tab_with_a_sent_claim()
  send_the_van(open_tab("/"))
  tab.click("All claims")
  van = "HH-PK 884 | Water pump, Radiator | B-1 | 2 Dec 2026 | Sent | €675.80 | €381.50 | 2027-002 | 1 Mar 2027 | €381.50 | "
  expect table_rows(tab, ".claims") == [
    van,
    "K-MS 2041 | Water pump, Thermostat | B-1 | 25 Nov 2026 | Sent | €611.00 | €468.50 | 2027-001 | 1 Mar 2027 | €468.50 | ",
  ]
  expect totals(tab) == ["€850.00", "€0.00"]
  tab.type(css(".claims input[type=search]"), "2027-002")
  wait(1s)
  expect table_rows(tab, ".claims") == [van] and totals(tab) == ["€850.00", "€0.00"]
}

test "a sent claim is found by whatever its row shows, in any browser's language" {
  tab = open_blank_tab()
  tab.set_language(each("en-US", "de-DE"))
  tab.visit("/")
  change_job_card(tab)
  send(tab)
  record_note(tab, "G-1", "400")
  if each(false, true) { write_off(tab) }
  tab.click("All claims")
  expect cells_not_found(tab, ".claims") == []
}

test "the list sorts by number, date of sending and what's outstanding, with unsent claims last" {
  tab = open_tab("/")
  tab.store(:local, "claims", `{"numbers":{"last_serials":[[2027,998]]}}`)
  send_the_van(tab)
  wait(24h * 9)
  start_another(tab)
  send(tab)
  record_note(tab, "G-1", "400", date: "2027-03-10")
  tab.click("New claim")
  tab.click("All claims")
  for column in ["Number", "Sent on"] {
    tab.click(css(".claims th button", text: column))
    expect listed(tab, [:plate]) == ["HH-PK 884", "K-MS 2041", "No registration"]
  }

  tab.click(css(".claims th button", text: "Outstanding"))
  expect listed(tab, [:plate]) == ["K-MS 2041", "HH-PK 884", "No registration"]
}

// The one claim's state, and then the totals.
fn standing(list: BrowserTab) -> Text { (listed(list, [:state]) + totals(list)).join(" ") }

test "a claim's state follows its credit notes and its write-off" {
  tab = tab_with_a_sent_claim()
  list = open_tab("/")
  list.click("All claims")
  record_note(tab, "G-1", "400,00")
  expect standing(list) == "Sent €68.50 €0.00"
  record_note(tab, "G-2", "68.5")
  expect standing(list) == "Paid €0.00 €0.00" and tab.texts(css(".follow-up .badge")) == ["Paid"]
  remove_note(tab, "G-2")
  expect standing(list) == "Sent €68.50 €0.00"
  write_off(tab)
  expect standing(list) == "Written off €0.00 €0.00"
  tab.click("Take back the write-off")
  expect standing(list) == "Sent €68.50 €0.00"
}

// The page is closed meanwhile, so that its clock doesn't have to tick through each minute.
fn reopened(tab: BrowserTab, days_later: Int) -> BrowserTab {
  tab.close()
  wait(24h * days_later)
  later = open_tab("/")
  later.click("All claims")
  later
}

test "a claim is overdue after 30 days, and the numbers start again in a new year" {
  var tab = tab_with_a_sent_claim()
  record_note(tab, "G-1", "400")
  tab = reopened(tab, 30)
  expect standing(tab) == "Sent €68.50 €0.00"
  wait(24h)
  expect standing(tab) == "Overdue €68.50 €68.50"

  tab = reopened(tab, 275)
  send_the_van(tab)
  expect stamp(tab) == ["2028-001", "1 Jan 2028", "€381.50"]
  expect standing(tab) == "Sent Overdue €450.00 €68.50"
  tab.click("Open K-MS 2041")
  write_off(tab)
  expect standing(tab) == "Sent Written off €381.50 €0.00"
}
