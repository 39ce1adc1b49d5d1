import test_tabs { BrowserTab, css, open_tab, wait }
import ./views/helpers {
  balance, change_job_card, dismiss_all, record_note, send, stamp, tab_with_a_sent_claim,
  table_rows, withdraw, write_off,
}

with test_tabs

fn warns(tab: BrowserTab) -> Bool {
  tab.count(css("[role=alert]"), showing: "unsaved changes") > 0
}

// The registration and job card of each claim, newest first.
fn listed(tab: BrowserTab) -> List<Text> {
  tab.click("All claims")
  tab.texts(css(".claims tbody :is(.code, .job-card)"))
}

fn expect_refused(tab: BrowserTab, what: Str) {
  expect balance(tab) == ["€0.00", "€0.00", "€468.50"] and tab.count(css(".notes")) == 0
  expect tab.texts(css(".follow-up .badge")) == ["Sent"] and stamp(tab)[0] == "2027-001"
  expect dismiss_all(tab) == ["{what} couldn't be saved, so 2027-001 stays as it was."]
  expect not warns(tab)
}

test "a credit note, a write-off or a withdrawal that can't be saved is refused, each time" {
  tab = tab_with_a_sent_claim()
  tab.set_storage_full(true)
  for (number, amount) in [("G-1", "100"), ("G-2", "368,50")] {
    record_note(tab, number, amount)
    expect_refused(tab, "The credit note")
    expect tab.value("Credit note number") == number and tab.value("Amount before VAT") == amount
  }

  write_off(tab)
  expect_refused(tab, "The write-off")
  withdraw(tab)
  expect_refused(tab, "The withdrawal")

  tab.set_storage_full(false)
  record_note(tab, "G-2", "368,50")
  expect balance(tab) == ["€368.50", "€0.00", "€100.00"]
  tab.reload()
  tab.click("Statement")
  expect balance(tab) == ["€368.50", "€0.00", "€100.00"]
}

test "every screen warns of unsaved changes, until the next change that can be saved" {
  tab = open_tab("/")
  change_job_card(tab)
  tab.set_storage_full(true)
  tab.type("Job card (optional)", "B-12")
  _ = dismiss_all(tab)
  wait(2m)
  tab.click("New claim")
  tab.type("Registration", "K-N 1")
  for screen in ["Statement", "All claims", "Catalog", "Claim form"] {
    tab.click(screen)
    expect warns(tab)
  }

  tab.set_storage_full(false)
  tab.type("Job card (optional)", "C-1")
  expect not warns(tab)
  tab.reload()
  expect tab.value("Registration") == "K-N 1"
  expect listed(tab) == ["K-N 1", "C-1", "K-MS 2041", "B-12"]
}

const dropped = "Another tab has saved the claims, so this tab's unsaved changes were dropped."

test "a tab whose save failed takes what another tab saves, says so, and saves again" {
  (first, second) = (open_tab("/"), open_tab("/"))
  change_job_card(first)
  first.set_storage_full(true)
  first.type("Job card (optional)", "B-1234")
  first.set_storage_full(false)
  send(second)
  record_note(second, "G-1", "400")

  // Nobody may be looking at the first tab, so its notice has to wait for them.
  wait(10m)
  first.click("All claims")
  expect table_rows(first, ".claims") == [
    "K-MS 2041 | Water pump, Thermostat | B-1 | 25 Nov 2026 | Sent | €611.00 | €468.50 | 2027-001 | 1 Mar 2027 | €68.50 | ",
  ]
  expect dismiss_all(first) == [dropped] and not warns(first)

  first.click("New claim")
  first.type("Registration", "K-N 1")
  first.reload()
  for tab in [first, second] { expect listed(tab) == ["K-N 1", "", "K-MS 2041", "B-1"] }
}
