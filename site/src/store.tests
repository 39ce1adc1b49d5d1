import random
import test_tabs { BrowserTab, css, open_tab, wait }
import ./views/helpers {
  balance, change_job_card, dismiss_all, listed, newest, open_row, record_note, remove_note,
  save_details, send, stamp, tab_with_a_sent_claim, table_rows, withdraw, write_off,
}

with test_tabs

fn warns(tab: BrowserTab) -> Bool {
  tab.count(css("[role=alert]"), showing: "unsaved changes") > 0
}

fn expect_refused(tab: BrowserTab, what: Str) {
  expect balance(tab) == ["€0.00", "€0.00", "€468.50"] and tab.count(css(".notes")) == 0
  expect tab.texts(css(".follow-up .badge")) == ["Sent"] and stamp(tab)[0] == "2027-001"
  expect dismiss_all(tab) == ["{what} couldn't be saved, so 2027-001 stays as it was."]
  expect not warns(tab)
}

// Whatever is in people's browsers would be lost if one of these changed. Stet itself checks the
// keys of the details and the numbers, but not that of the claims, nor any area.
test "the claims stay under the key \"claims\", and the details and the numbers under theirs" {
  tab = tab_with_a_sent_claim()
  save_details(tab)
  expect tab.stored_keys(:local).sorted() == ["claims", "details"]
  expect tab.stored_keys(:unsent) == ["numbers"]

  elsewhere = open_tab("/", browser: "elsewhere")
  elsewhere.store(:local, "claims", tab.stored(:local, "claims"))
  elsewhere.reload()
  expect newest(elsewhere) == ["Sent", "€611.00", "€468.50"]
}

test "a credit note, a write-off or a withdrawal that can't be saved is refused, each time" {
  tab = tab_with_a_sent_claim()
  tab.set_storage_full(true)
  for (number, amount) in [("G-1", "100"), ("G-2", "368,50")] {
    record_note(tab, number, amount)
    expect_refused(tab, "The credit note")
    expect tab.value("Credit note number") == number and tab.value("Amount before VAT") == amount
  }

  write_off(tab)
  expect_refused(tab, "The write-off")
  withdraw(tab)
  expect_refused(tab, "The withdrawal")

  tab.set_storage_full(false)
  record_note(tab, "G-2", "368,50")
  expect balance(tab) == ["€368.50", "€0.00", "€100.00"]
  tab.reload()
  tab.click("Statement")
  expect balance(tab) == ["€368.50", "€0.00", "€100.00"]
}

test "with storage full, a wrong credit note is only marked, and a right one waits for room" {
  tab = tab_with_a_sent_claim()
  tab.set_storage_full(true)
  record_note(tab, "G-1", "500")
  expect tab.texts(css(".mistake")) == ["That's more than the €468.50 outstanding."]
  expect dismiss_all(tab) == [] and not warns(tab)

  record_note(tab, "G-1", "400 €")
  expect tab.count(css(".mistake")) == 0
  expect_refused(tab, "The credit note")

  tab.set_storage_full(false)
  tab.click("Record credit note")
  expect balance(tab) == ["€400.00", "€0.00", "€68.50"]
}

test "a printout has the unsaved changes, but not the warning" {
  tab = open_tab("/")
  change_job_card(tab)
  tab.set_storage_full(true)
  tab.type("Job card (optional)", "B-12")
  tab.click("Statement")
  expect warns(tab) and tab.is_visible(css(".unsaved")) and tab.is_visible("B-12")
  tab.set_printing(true)
  expect tab.is_visible("B-12") and not tab.is_visible(css(".unsaved"))
}

test "every screen warns of unsaved changes, until the next change that can be saved" {
  tab = open_tab("/")
  change_job_card(tab)
  tab.set_storage_full(true)
  tab.type("Job card (optional)", "B-12")
  _ = dismiss_all(tab)
  wait(2m)
  tab.click("New claim")
  tab.type("Registration", "K-N 1")
  for screen in ["Statement", "All claims", "Catalog", "Claim form"] {
    tab.click(screen)
    expect warns(tab)
  }

  tab.set_storage_full(false)
  tab.type("Job card (optional)", "C-1")
  expect not warns(tab)
  tab.reload()
  expect tab.value("Registration") == "K-N 1"
  expect listed(tab, [:plate, :job_card]) == ["K-N 1", "C-1", "K-MS 2041", "B-12"]
}

const dropped = "Another tab has saved the claims, so this tab's unsaved changes were dropped."

test "a tab whose save failed takes what another tab saves, says so, and saves again" {
  (first, second) = (open_tab("/"), open_tab("/"))
  change_job_card(first)
  first.set_storage_full(true)
  first.type("Job card (optional)", "B-1234")
  first.set_storage_full(false)
  send(second)
  record_note(second, "G-1", "400")

  // Nobody may be looking at the first tab, so its notice has to wait for them.
  wait(10m)
  first.click("All claims")
  expect table_rows(first, ".claims") == [
    "K-MS 2041 | Water pump, Thermostat | B-1 | 25 Nov 2026 | Sent | €611.00 | €468.50 | 2027-001 | 1 Mar 2027 | €68.50 | ",
  ]
  expect dismiss_all(first) == [dropped] and not warns(first)

  first.click("New claim")
  first.type("Registration", "K-N 1")
  first.reload()
  for tab in [first, second] {
    expect listed(tab, [:plate, :job_card]) == ["K-N 1", "", "K-MS 2041", "B-1"]
  }
}

test "removing a credit note or taking back a write-off is refused if it can't be saved" {
  tab = tab_with_a_sent_claim()
  record_note(tab, "G-1", "400")
  write_off(tab)
  tab.set_storage_full(true)
  remove_note(tab, "G-1")
  tab.click("Take back the write-off")
  expect balance(tab) == ["€400.00", "€68.50", "€0.00"] and not warns(tab)
  expect dismiss_all(tab) == [
    "Removing G-1 couldn't be saved, so 2027-001 stays as it was.",
    "Taking back the write-off couldn't be saved, so 2027-001 stays as it was.",
  ]
}

test "unsaved changes outlast a refused credit note, and any kind of change then saves them" {
  tab = tab_with_a_sent_claim()
  tab.set_storage_full(true)
  tab.click("New claim")
  tab.type("Registration", "K-N 1")
  open_row(tab, 2)
  record_note(tab, "G-1", "100")
  expect warns(tab) and balance(tab)[2] == "€468.50"

  tab.set_storage_full(false)
  each(record_note(tab, "G-1", "100"), save_details(tab), open_row(tab, 1))
  expect not warns(tab)
  tab.reload()
  expect listed(tab, [:plate, :job_card]) == ["K-N 1", "", "K-MS 2041", "B-1"]
}

test "there's no warning for opening a claim, or for a change that's been typed back" {
  tab = tab_with_a_sent_claim()
  tab.click("New claim")
  tab.set_storage_full(true)
  tab.type("Registration", "K")
  expect warns(tab)
  tab.type("Registration", "")
  open_row(tab, 2)
  expect not warns(tab) and stamp(tab)[0] == "2027-001"
}

// This tab has an unsaved claim for K-N 1, whose id is the one that any other tab would give next.
fn tab_with_an_unsaved_claim() -> BrowserTab {
  tab = open_tab("/")
  change_job_card(tab)
  tab.set_storage_full(true)
  tab.click("New claim")
  tab.type("Registration", "K-N 1")
  tab
}

test "another tab's new claim doesn't take a dropped one's place, in the form or for Undo" {
  tab = tab_with_an_unsaved_claim()
  tab.click("Remove repair 1")
  if each(false, true) {
    tab.click("All claims")
    tab.click("Delete K-N 1")
  }

  tab.set_storage_full(false)
  other = open_tab("/")
  other.click("New claim")
  tab.click("Claim form")
  expect tab.is_visible("No claim is open") and dismiss_all(tab) == [dropped]
  tab.click("New claim")
  tab.type("Registration", "K-N 2")
  expect listed(other, [:plate, :job_card])
    == ["K-N 2", "", "No registration", "", "K-MS 2041", "B-1"]
}

// What a tab saves when it starts a claim for M-BB 2. It's in another browser, so that no tab
// hears.
fn saved_with_a_new_claim() -> Text? {
  other = open_tab("/", browser: "elsewhere")
  other.click("New claim")
  other.type("Registration", "M-BB 2")
  other.stored(:local, "claims")
}

test "a tab that was frozen doesn't save over what it missed" {
  missed = saved_with_a_new_claim()
  tab = tab_with_an_unsaved_claim()
  tab.set_storage_full(false)
  tab.store(:local, "claims", missed, is_heard: false)
  each(tab.type("Registration", "K-N 12"), tab.click("Remove repair 1"))
  expect tab.stored(:local, "claims") == missed and dismiss_all(tab) == [dropped]
  expect listed(tab, [:plate, :job_card]) == ["M-BB 2", "", "K-MS 2041", "A-4471"]
    and not warns(tab)
}

test "a tab that was frozen drops its unsaved changes, but not the claim that it then starts" {
  tab = open_tab("/")
  change_job_card(tab)
  tab.set_storage_full(true)
  tab.type("Job card (optional)", "B-12")
  expect warns(tab)
  tab.set_storage_full(false)
  tab.store(:local, "claims", saved_with_a_new_claim(), is_heard: false)

  tab.click("New claim")
  tab.type("Registration", "K-N 1")
  expect dismiss_all(tab) == [dropped] and not warns(tab)
  tab.reload()
  expect listed(tab, [:plate]) == ["K-N 1", "M-BB 2", "K-MS 2041"]
}

test "a tab that was frozen doesn't send a claim other than the one that it shows" {
  tab = open_tab("/")
  change_job_card(tab)
  missed = tab.stored(:local, "claims")?.replace("B-1", "B-2")
  tab.set_storage_full(true)
  tab.type("Job card (optional)", "B-1234")
  tab.set_storage_full(false)
  tab.store(:local, "claims", missed, is_heard: false)
  send(tab)
  expect tab.stored(:local, "claims") == missed and dismiss_all(tab) == [dropped]
}

test "the page says so if what was saved can't be read" {
  tab = open_tab("/")
  tab.store(:local, "claims", "damaged")
  tab.reload()
  expect tab.is_visible("The claims that were saved here couldn't be read, so this is an example.")
}

test "damaged claims are put aside before they're saved over, though the first try fails" {
  tab = open_tab("/")
  tab.store(:local, "claims", "damaged")
  tab.set_storage_full(true)
  change_job_card(tab)
  expect warns(tab) and tab.stored(:local, "claims") == "damaged"
  tab.set_storage_full(false)
  tab.type("Job card (optional)", "B-12")
  expect tab.stored(:local, "claims.unread") == "damaged" and tab.count(css(".alert")) == 0
  tab.reload()
  expect listed(tab, [:plate, :job_card]) == ["K-MS 2041", "B-12"]
}

type Deed =
  | retype
  | start
  | open_oldest
  | delete_newest
  | undo
  | send
  | withdraw
  | record
  | remove_note
  | write_off
  | take_back
  | reload

// Shows a screen, and returns whether it offers the control.
fn offers(tab: BrowserTab, screen: Str, control: Str) -> Bool {
  tab.click(screen)
  tab.is_visible(control)
}

// Does nothing if the page doesn't offer the deed.
fn perform(tab: BrowserTab, deed: Deed, turn: Int) {
  (oldest, newest) = (".claims tbody tr:last-child", ".claims tbody tr:first-child")
  match deed {
    :retype => if offers(tab, "Claim form", "Registration") {
      tab.type("Job card (optional)", "Turn {turn}")
    }
    :start => tab.click("New claim")
    :open_oldest => if offers(tab, "All claims", css("{oldest} .code")) {
      tab.click(css("{oldest} .code"))
    }
    :delete_newest => if offers(tab, "All claims", css("{newest} .icon")) {
      tab.click(css("{newest} button.icon"))
    }
    :undo => if tab.count("Undo") == 1 { tab.click("Undo") }
    :send => if offers(tab, "Statement", "Mark as sent") { send(tab) }
    :withdraw => if offers(tab, "Statement", "Withdraw…") { withdraw(tab) }
    :record => if offers(tab, "Statement", "Record credit note") { record_note(tab, "G-1", "100") }
    :remove_note => if offers(tab, "Statement", "Remove G-1") { remove_note(tab, "G-1") }
    :write_off => if offers(tab, "Statement", "Write off the rest") { write_off(tab) }
    :take_back => if offers(tab, "Statement", "Take back the write-off") {
      tab.click("Take back the write-off")
    }
    :reload => tab.reload()
  }
}

fn rows(tab: BrowserTab) -> List<Text> {
  tab.click("All claims")
  table_rows(tab, ".claims")
}

fn sent_among(all: [Text]) -> List<Text> { all.filter(row => row.contains("| 2027-")) }

test "whatever two tabs do as storage fills and empties, each shows what's saved, or warns" {
  set_time_limit(120s)

  // A few long runs get further than many short ones would in the time.
  var dice = random.new(each(1..=6))
  (tabs, reader) = ([open_tab("/"), open_tab("/")], open_tab("/"))
  change_job_card(tabs[0])

  for turn in 0..40 {
    (tab, other) = if dice.below(2) == 0 { (tabs[0], tabs[1]) } else { (tabs[1], tabs[0]) }
    (is_full, deed) = (dice.below(3) == 0, Deed.all[dice.below(Deed.all.size)])
    (text, other_warned) = (reader.stored(:local, "claims"), warns(other))
    tab.set_storage_full(is_full)
    perform(tab, deed, turn)
    has_saved = reader.stored(:local, "claims") != text

    reader.reload()
    saved = rows(reader)
    for it in tabs {
      expect warns(it) or rows(it) == saved
      expect sent_among(rows(it)) == sent_among(saved)
    }

    // A save leaves no tab with unsaved changes, and only the other one can have lost any.
    if has_saved { expect not warns(tab) and not warns(other) }
    expect not tab.is_visible(dropped) and other.is_visible(dropped) == (has_saved and other_warned)
    if other.is_visible(dropped) { _ = dismiss_all(other) }

    // With room, a change is saved.
    if deed == :start and not is_full { expect not warns(tab) }
  }
}
