// Only the first claim for a visit is paid.
import test_tabs { BrowserTab, css, open_tab }
import ../views/helpers {
  fill_in, listed, open_example, send, stamp, start_another, summary, table_rows, totals, undo,
  withdraw,
}

with test_tabs

// The first example's visit, with the pump on the first claim and the thermostat on a second.
fn split_the_visit(tab: BrowserTab) {
  tab.click("Remove repair 2")
  tab.click("New claim")
  fill_in(tab, [
    ("Registration", "k ms2041"),
    ("Model", "Havelwerk Kranich estate"),
    ("Engine", "D20 · 2.0 diesel"),
    ("Build date", "2016-04-12"),
    ("Garage", "Kfz-Werkstatt Sommer, Köln"),
    ("Repair date", "2026-11-25"),
    ("Failed part", "TH-3105"),
    ("New part", "TH-3220"),
    ("Fitted on", "2025-06-17"),
    ("Mileage at fitting", "118,400"),
    ("Failed on", "2026-11-23"),
    ("Mileage at failure", "152,900"),
    ("Time booked", "100"),
  ])
}

const notice = "This visit already has a claim, and these repairs belong on that one."

const nothing_due = "So far, Falkenrath pays €0.00 of €0.00 claimed"

test "a visit that's split into two claims isn't paid its shared labor twice" {
  tab = open_tab("/")
  split_the_visit(tab)
  tab.click("All claims")
  expect table_rows(tab, ".claims") == [
    "K MS2041 | Thermostat |  | 25 Nov 2026 | Draft | €0.00 | €0.00 |  |  |  | ",
    "K-MS 2041 | Water pump | A-4471 | 25 Nov 2026 | Complete | €422.10 | €384.60 |  |  |  | ",
  ]
}

test "a later claim's form says that the visit has a claim, and opens that one" {
  tab = open_tab("/")
  split_the_visit(tab)
  tab.reload()
  expect summary(tab) == nothing_due and tab.is_visible(notice)
  expect tab.texts(css(".ruling")) == ["Not counted"]
  expect tab.texts(css(".to-do li")) == ["Enter these repairs on the visit's first claim"]
  expect tab.value("Registration") == "k ms2041" and tab.value("New part") == "TH-3220"

  tab.click("Open that claim")
  expect summary(tab) == "Falkenrath pays €384.60 of €422.10 claimed" and not tab.is_visible(notice)
}

test "a later claim's statement says so too, on the screen, on paper and as text" {
  tab = open_tab("/")
  split_the_visit(tab)
  tab.click("Statement")
  tab.click("Copy as text")
  expect tab.copied() == """
    Warranty claim to Falkenrath Autoteile GmbH (draft, not complete)

    {notice}

    Garage: Kfz-Werkstatt Sommer, Köln
    Job card: —
    Repair date: 25 Nov 2026
    Registration: K MS2041
    Model: Havelwerk Kranich estate
    Engine: D20, 2.0 diesel
    Build date: 12 Apr 2016

    1. Not counted

    Total: €0.00 of €0.00 (0 min allowed of 0 min)
    """

  tab.set_printing(each(false, true))
  expect tab.is_visible("This is a draft. {notice}")
  expect tab.texts(css(".amount, .repairs h4")) == ["€0.00", "1. Not counted"]
}

test "a claim for another day or another car stands by itself" {
  tab = open_tab("/")
  split_the_visit(tab)
  tab.type("Repair date", "2026-11-26")
  expect summary(tab) == "Falkenrath pays €188.90 of €188.90 claimed"
  tab.type("Repair date", "2026-11-25")
  expect summary(tab) == nothing_due
  tab.type("Registration", "K-MS 2042")
  expect summary(tab) == "Falkenrath pays €188.90 of €188.90 claimed"
}

test "a later claim follows at once when another tab deletes, brings back or changes the first" {
  tab = open_tab("/")
  split_the_visit(tab)
  other = open_tab("/")
  tab.click("All claims")
  tab.click("Delete K-MS 2041")
  expect summary(other) == "Falkenrath pays €188.90 of €188.90 claimed"
  expect table_rows(tab, ".claims")
    == ["K MS2041 | Thermostat |  | 25 Nov 2026 | Complete | €188.90 | €188.90 |  |  |  | "]

  undo(tab, "The claim was deleted.")
  expect summary(other) == nothing_due
  expect listed(tab, [:state, :allowed]) == ["Draft", "€0.00", "Complete", "€384.60"]

  tab.click("Open K-MS 2041")
  tab.type("Registration", "K-MS 2042")
  expect summary(other) == "Falkenrath pays €188.90 of €188.90 claimed"
}

test "an example shows its own figures until it's changed" {
  tab = open_tab("/")
  tab.type(css("#field-minutes-1"), "200")
  open_example(tab, "Two repairs that share work")
  expect summary(tab) == "Falkenrath pays €468.50 of €611.00 claimed"
  expect listed(tab, [:state, :allowed]) == ["Complete", "€468.50", "Complete", "€468.50"]

  tab.click("Claim form")
  tab.type("Job card (optional)", "B-9")
  expect summary(tab) == nothing_due
  expect listed(tab, [:state, :allowed]) == ["Draft", "€0.00", "Complete", "€468.50"]
}

test "of three tabs on one visit, the one that started first stands, though it typed last" {
  tabs = [open_tab("/"), open_tab("/"), open_tab("/")]
  for tab in tabs { open_example(tab, "Two repairs that share work") }
  for index, tab in reverse tabs { tab.type("Job card (optional)", "Tab {index + 1}") }
  expect tabs.map(tab => summary(tab))
    == ["Falkenrath pays €468.50 of €611.00 claimed", nothing_due, nothing_due]
  tabs[2].click("Open that claim")
  expect tabs[2].value("Job card (optional)") == "Tab 1"
}

test "a new claim doesn't get ahead of a visit's claim by reusing one that was left blank" {
  tab = open_tab("/")
  tab.click("New claim")
  open_example(tab, "A successor that doesn't fit")
  tab.type("Job card (optional)", "B-9")
  tab.click("New claim")
  tab.type("Registration", "DO-LE 160")
  tab.type("Repair date", "2026-10-07")
  expect tab.is_visible(notice)
  tab.click("Open that claim")
  expect tab.value("Job card (optional)") == "B-9"
}

test "a sent claim stands for its visit against an older one, until it's withdrawn" {
  older = open_tab("/")
  older.type("Registration", "K-MS 2042")
  tab = open_tab("/")
  start_another(tab)
  send(tab)
  older.type("Registration", "k ms2041")
  expect summary(older) == nothing_due and older.is_visible(notice)
  expect older.texts(css(".to-do li"))
    == ["Withdraw the visit's sent claim, and put all its repairs on one claim"]

  older.click("Open that claim")
  expect stamp(older) == ["2027-001", "1 Mar 2027", "€468.50"]
  expect listed(tab, [:state, :allowed]) == ["Sent", "€468.50", "Draft", "€0.00"]
  expect totals(tab) == ["€468.50", "€0.00"]
  withdraw(older)
  expect totals(tab) == ["€0.00", "€0.00"]
  expect listed(tab, [:state, :allowed]) == ["Draft", "€0.00", "Complete", "€468.50"]
}
