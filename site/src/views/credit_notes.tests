import test_tabs { BrowserTab, css, open_tab, wait }
import ./helpers {
  balance, change_job_card, dismiss_all, record_note, remove_note, send, send_the_van,
  tab_with_a_sent_claim, table_rows, withdraw, wording, write_off,
}

with test_tabs

test "credit notes are listed outside the statement, and stop a withdrawal until they're removed" {
  tab = tab_with_a_sent_claim()
  before = wording(tab)
  record_note(tab, "G-1", "400,00")
  expect balance(tab) == ["€400.00", "€0.00", "€68.50"] and not tab.is_visible("Withdraw…")
  expect tab.value("Credit note number") == "" and tab.count(css(".mistake")) == 0
  record_note(tab, " G-2 ", "68.5")
  tab.reload()
  expect wording(tab) == before and balance(tab) == ["€468.50", "€0.00", "€0.00"]
  expect table_rows(tab, ".notes")
    == ["G-1 | 1 Mar 2027 | €400.00 | ", "G-2 | 1 Mar 2027 | €68.50 | "]

  remove_note(tab, "G-2")
  expect balance(tab) == ["€400.00", "€0.00", "€68.50"]
  remove_note(tab, "G-1")
  expect balance(tab) == ["€0.00", "€0.00", "€468.50"] and tab.is_visible("Withdraw…")
  expect wording(tab) == before
}

test "a bad entry is marked at its own field with its reason, and nothing is recorded" {
  tab = tab_with_a_sent_claim()
  record_note(tab, "G-1", "400,00")
  saved = tab.stored(:local, "claims")
  unreadable = "Give euros above zero, such as 1234,50, with at most two decimals."
  for (number, date, amount, field, reason) in [
    ("G-2", "2027-03-01", "68.51", "amount", "That's more than the €68.50 outstanding."),
    ("G-2", "2027-03-01", "0", "amount", "Give an amount above zero."),
    ("G-2", "2027-03-01", "-5", "amount", unreadable),
    ("G-2", "2027-03-01", "1.234", "amount", unreadable),
    ("G-2", "2027-03-01", "", "amount", unreadable),
    ("G-2", "2027-02-28", "5", "date", "That's before the claim was sent."),
    ("G-2", "2027-03-02", "5", "date", "That's in the future."),
    ("G-2", "", "5", "date", "Give the credit note's date."),
    (" ", "2027-03-01", "5", "number", "Give the credit note's number."),
    ("G-1", "2027-03-01", "5", "number", "That's already on this claim."),
    ("g-1 ", "2027-03-01", "5", "number", "That's already on this claim."),
  ] {
    record_note(tab, number, amount, date: date)
    expect tab.texts(css(".mistake")) == [reason]
    expect tab.count(css("#field-note_{field}-0[aria-invalid=true]")) == 1
    expect tab.stored(:local, "claims") == saved
  }
}

test "one credit note can cover two claims, and be dated on any day since sending" {
  tab = tab_with_a_sent_claim()
  other = open_tab("/")
  send_the_van(other)
  wait(48h)
  record_note(tab, "G-1", "400", date: "2027-03-02")
  record_note(other, "G-1", "81.50", date: "2027-03-03")
  expect table_rows(tab, ".notes") == ["G-1 | 2 Mar 2027 | €400.00 | "]
  expect balance(other) == ["€81.50", "€0.00", "€300.00"]
}

test "a credit note from one tab stops a withdrawal, or too large a note, that another has begun" {
  tab = tab_with_a_sent_claim()
  other = open_tab("/")
  other.click("Statement")
  tab.type("Credit note number", "G-2")
  tab.type("Amount before VAT", "100")
  tab.click("Withdraw…")
  record_note(other, "G-1", "400")
  tab.click("Withdraw")
  tab.click("Record credit note")
  expect tab.texts(css(".mistake")) == ["That's more than the €68.50 outstanding."]
  expect balance(tab) == ["€400.00", "€0.00", "€68.50"]
}

test "the rest can be written off and taken back, and the statement stays the same" {
  tab = tab_with_a_sent_claim()
  before = wording(tab)
  record_note(tab, "G-1", "400,00")
  write_off(tab)
  tab.reload()
  expect wording(tab) == before and balance(tab) == ["€400.00", "€68.50", "€0.00"]
  expect not tab.is_visible("Record credit note")
  tab.click("Take back the write-off")
  expect wording(tab) == before and balance(tab) == ["€400.00", "€0.00", "€68.50"]
}

test "removing a credit note doesn't add to a write-off, which by itself stops a withdrawal" {
  tab = tab_with_a_sent_claim()
  record_note(tab, "G-1", "400")
  write_off(tab)
  remove_note(tab, "G-1")
  expect balance(tab) == ["€0.00", "€68.50", "€400.00"] and not tab.is_visible("Withdraw…")
  expect tab.texts(css(".follow-up .badge")) == ["Sent"]
  write_off(tab)
  expect balance(tab) == ["€0.00", "€468.50", "€0.00"]
  tab.click("Take back the write-off")
  expect balance(tab) == ["€0.00", "€0.00", "€468.50"] and tab.is_visible("Withdraw…")
}

fn question(tab: BrowserTab) -> List<Text> { tab.texts(css("dialog h2")) }

const changed = "2027-001 has changed in another tab, so nothing was done."

test "a write-off and a removal each ask first, and only do what they asked about" {
  tab = tab_with_a_sent_claim()
  tab.click("Write off the rest")
  expect balance(tab)[2] == "€468.50" and question(tab) == ["Write off €468.50?"]
  tab.click("Cancel")
  expect tab.texts(css(".follow-up .badge")) == ["Sent"]

  record_note(tab, "G-1", "400")
  tab.click("Remove G-1")
  expect question(tab) == ["Remove credit note G-1, for €400.00?"]
  tab.press("escape")
  expect balance(tab) == ["€400.00", "€0.00", "€68.50"]

  other = open_tab("/")
  other.click("Statement")
  tab.click("Write off the rest")
  remove_note(other, "G-1")
  expect question(tab) == ["Write off €68.50?"]
  tab.click("Write off")
  expect balance(tab) == ["€0.00", "€0.00", "€468.50"] and dismiss_all(tab) == [changed]

  write_off(tab)
  expect tab.texts(css(".follow-up .badge")) == ["Written off"] and balance(tab)[1] == "€468.50"
}

test "a credit note that another tab has removed or replaced during the question isn't removed" {
  tab = tab_with_a_sent_claim()
  record_note(tab, "G-1", "400")
  other = open_tab("/")
  other.click("Statement")
  tab.click("Remove G-1")
  remove_note(other, "G-1")
  (number, amount) = each(("G-1", "40"), ("G-2", "400"))
  record_note(other, number, amount)
  tab.click(css("dialog button", text: "Remove"))
  expect table_rows(tab, ".notes") == ["{number} | 1 Mar 2027 | €{amount}.00 | "]
  expect dismiss_all(tab) == [changed]
}

test "a yes doesn't write off less than it named, nor a claim that's been sent again" {
  tab = tab_with_a_sent_claim()
  other = open_tab("/")
  other.click("Statement")
  tab.click("Write off the rest")
  if each(false, true) {
    record_note(other, "G-1", "400")
  } else {
    withdraw(other)
    send(other)
  }

  tab.click("Write off")
  expect balance(tab)[1] == "€0.00" and dismiss_all(tab) == [changed]
}

test "a slow double click sends a claim, and writes nothing off" {
  tab = open_tab("/")
  tab.resize(1280, 800)
  change_job_card(tab)
  tab.click("Statement")
  tab.point_at("Mark as sent", 60.0, 16.0)
  for _ in 0..2 {
    tab.pointer_down()
    tab.pointer_up()
    wait(600ms)
  }

  expect question(tab) == ["Write off €468.50?"] and balance(tab)[2] == "€468.50"
}
