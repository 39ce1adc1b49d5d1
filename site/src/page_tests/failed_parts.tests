// A failed part is paid once, whatever repair date it's claimed under.
import test_tabs { css, open_tab }
import ../views/helpers {
  Pump, already_on, change_job_card, claim_a_pump, newest, open_example, open_row, send, stamp,
  summary, tab_with_a_sent_claim, table_rows, withdraw, wording,
}
import ./old_data { pump_on_25_nov, pump_on_26_nov, tab_with_saved }

with test_tabs

test "a sent pump is refused under another repair date, and that statement outlasts its reason" {
  tab = open_tab("/")
  tab.click("Remove repair 2")
  send(tab)
  open_example(tab, "Two repairs that share work")
  expect summary(tab) == "Falkenrath pays €468.50 of €611.00 claimed"
  tab.type("Repair date", "2026-11-26")
  expect summary(tab) == "Falkenrath pays €188.90 of €611.00 claimed"
  expect tab.texts(css("#repair-1 .refusal p")) == [already_on("2027-001")]
  expect table_rows(tab, ".labor").last() == "Total | 100 min | 100 min"

  send(tab)
  before = wording(tab)
  expect stamp(tab) == ["2027-002", "1 Mar 2027", "€188.90"]
    and before.all(text => text.contains(already_on("2027-001")))
  open_row(tab, 2)
  withdraw(tab)
  open_row(tab, 1)
  expect wording(tab) == before
  open_row(tab, 2)
  send(tab)
  expect stamp(tab) == ["2027-003", "1 Mar 2027", "2027-001", "€384.60"]
}

// The pump that was fitted at the first example's visit, and then failed too.
fn replacement(failed: (Str, Str), repaired_on: Str) -> Pump {
  fitted = ("2026-11-25", "152,900")
  Pump { old_part: "WP-2186", new_part: "WP-2186", fitted, failed, repaired_on }
}

// The pump that came out when the first example's was fitted.
const earlier_pump = Pump {
  fitted: ("2024-03-01", "90,000"),
  failed: ("2025-06-16", "118,400"),
  repaired_on: "2025-06-17",
}

test "the replacement's own failure can be claimed, but not a pump that was fitted a day sooner" {
  sender = tab_with_a_sent_claim()
  tab = open_tab("/")
  claim_a_pump(tab, replacement(("2027-02-08", "156,000"), "2027-02-10"))
  expect summary(tab) == "Falkenrath pays €384.60 of €384.60 claimed"
  tab.type("Fitted on", "2026-11-24")
  expect summary(tab) == "Falkenrath pays €0.00 of €384.60 claimed"
    and tab.texts(css(".refusal p")) == [already_on("2027-001")]
  withdraw(sender)
  expect summary(tab) == "Falkenrath pays €384.60 of €384.60 claimed"
}

test "the pump before a sent one can be claimed, but not if it was replaced a day later" {
  tab = tab_with_a_sent_claim()
  claim_a_pump(tab, earlier_pump)
  expect summary(tab) == "Falkenrath pays €372.40 of €372.40 claimed"
  tab.type("Repair date", "2025-06-18")
  expect summary(tab) == "Falkenrath pays €0.00 of €372.40 claimed"
    and tab.texts(css(".refusal p")) == [already_on("2027-001")]
  tab.type("Registration", "K-MS 2042")
  expect summary(tab) == "Falkenrath pays €372.40 of €372.40 claimed"
}

test "a part that two sent claims have names the one that was started first, not sent first" {
  first = open_tab("/")
  change_job_card(first)
  tab = open_tab("/")
  claim_a_pump(tab, earlier_pump)
  send(tab)
  send(first)
  expect stamp(tab) == ["2027-001", "1 Mar 2027", "€372.40"] and stamp(first)[0] == "2027-002"

  claim_a_pump(tab, Pump {
    fitted: ("2025-01-10", "110,000"),
    failed: ("2026-01-10", "135,000"),
    repaired_on: "2026-01-12",
  })

  expect tab.texts(css(".refusal p")) == [already_on("2027-002")]
  withdraw(first)
  expect tab.texts(css(".refusal p")) == [already_on("2027-001")]
}

test "a sent part's other reasons still show, and without a repair date nothing is compared" {
  tab = tab_with_a_sent_claim()
  open_example(tab, "Two repairs that share work")
  tab.type("Registration", "k ms2041")
  tab.type("Repair date", "2026-11-26")
  tab.type(css("#field-new_part-1"), "WP-4415")
  misfit = "WP-4415 doesn't fit this car. It isn't listed for the D20 engine."
  expect tab.texts(css("#repair-1 .refusal p")) == [misfit, already_on("2027-001")]
  expect tab.texts(css(".ruling")) == ["Refused", "Refused"]
  tab.type("Repair date", "")
  expect tab.texts(css(".refusal p")) == [misfit]
}

// A pump that was fitted, and failed, on 25 Nov.
fn days_pump(repaired_on: Str) -> Pump {
  fitted = ("2026-11-25", "152,890")
  failed = ("2026-11-25", "152,900")
  Pump { new_part: "WP-2186", fitted, failed, repaired_on, minutes: "225" }
}

test "a pump that failed on the day it was fitted is paid once, and its replacement is paid too" {
  (first, second) = each(("2026-11-25", "2026-11-26"), ("2026-11-26", "2026-11-25"))
  tab = if each(false, true) {
    tab_with_saved(if first == "2026-11-25" { pump_on_25_nov } else { pump_on_26_nov })
  } else {
    sender = open_tab("/")
    claim_a_pump(sender, days_pump(first))
    send(sender)
    sender
  }

  expect newest(tab) == ["Sent", "€422.10", "€384.60"]
  claim_a_pump(tab, days_pump(second))
  expect newest(tab) == ["Nothing due", "€422.10", "€0.00"]
  expect tab.texts(css(".refusal p")) == [already_on("2027-001")]

  // A pump that was fitted on 25 Nov can't be the replacement for one that came out a day later.
  claim_a_pump(tab, replacement(("2027-01-07", "155,000"), "2027-01-08"))
  expect newest(tab)[2] == if first == "2026-11-25" { "€384.60" } else { "€0.00" }
}
