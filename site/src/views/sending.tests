import test_tabs { BrowserTab, css, open_tab, wait }
import ./helpers {
  Pump, change_job_card, claim_a_pump, listed, newest, open_example, open_row, record_note, send,
  send_the_van, stamp, start_another, summary, tab_with_a_sent_claim, table_rows, totals, withdraw,
  wording,
}

with test_tabs

fn why_not(tab: BrowserTab) -> List<Text> {
  tab.click("Statement")
  expect not tab.is_visible("Mark as sent")
  tab.texts(css(".sending p"))
}

test "an unchanged example, a draft and a claim with nothing due each say why they can't be sent" {
  tab = open_tab("/")
  expect why_not(tab) == ["This is an unchanged example, so it can't be marked as sent."]
  tab.click("Claim form")
  tab.type("Garage", "")
  expect why_not(tab) == ["This is a draft, so it can't be marked as sent."]
  open_example(tab, "A successor that doesn't fit")
  change_job_card(tab)
  expect why_not(tab) == ["Nothing is due on this claim, so it can't be marked as sent."]
}

test "a sent statement has its number and date, printed and copied, also after a reload" {
  tab = tab_with_a_sent_claim()
  if each(false, true) { tab.reload() }
  expect wording(tab)[1].lines()[..5] == [
    "Warranty claim to Falkenrath Autoteile GmbH",
    "",
    "Claim number: 2027-001",
    "Sent on: 1 Mar 2027",
    "Garage: Kfz-Werkstatt Sommer, Köln",
  ]

  expect tab.is_visible(css(".follow-up"))
  tab.set_printing(true)
  expect stamp(tab) == ["2027-001", "1 Mar 2027", "€468.50"]
    and not tab.is_visible(css(".follow-up"))
}

test "sending adds the number and the date, and changes no other word" {
  tab = open_tab("/")
  open_example(tab, "Three repairs, and one a day too late")
  change_job_card(tab)
  before = wording(tab)
  tab.double_click("Mark as sent")
  tab.reload()
  after = wording(tab)
  expect after[0]
      .replace("Claim number: 2027-001", "")
      .replace("Sent on: 1 Mar 2027", "")
      .words()
      .list()
    == before[0].words().list()
  expect after[1].replace("Claim number: 2027-001\nSent on: 1 Mar 2027\n", "") == before[1]
}

test "a claim that's sent from another tab gets the next number" {
  other = open_tab("/")
  tab = tab_with_a_sent_claim()
  send_the_van(other)
  expect stamp(other) == ["2027-002", "1 Mar 2027", "€381.50"]
  expect stamp(tab) == ["2027-001", "1 Mar 2027", "€468.50"]
}

test "a sent claim can't be changed by an earlier Undo, or edited or deleted in any tab" {
  (tab, other) = (open_tab("/"), open_tab("/"))
  tab.click("Remove repair 2")
  send(tab)
  saved = tab.stored(:local, "claims")
  tab.click("Undo")
  expect tab.is_visible("Repair 2 can't come back until its claim is withdrawn.")
  expect stamp(tab) == ["2027-001", "1 Mar 2027", "€384.60"]
    and tab.stored(:local, "claims") == saved

  expect not tab.is_visible("Back to the form")
  expect other.count(css("main :is(input, select)")) == 0
  expect other.is_visible("This claim for €384.60 can't be changed unless it's withdrawn.")
  for it in [tab, other] {
    it.click("All claims")
    expect it.is_visible("Open K-MS 2041") and not it.is_visible("Delete K-MS 2041")
  }
}

// A test can't change the catalog, so this turns a saved claim into one from when the pump cost
// €10 less and labor was €84 an hour.
test "a sent claim keeps its figures, though the catalog and the labor rate now give others" {
  tab = open_tab("/")
  tab.click("Remove repair 2")
  send(tab)
  var saved = tab.stored(:local, "claims") else panic("nothing was saved")
  for (now, then) in [
    ("422.1", "389.6"), ("384.6", "354.6"), ("84.60", "74.60"), ("€90", "€84"),
    ("337.50", "315.00"), ("300.00", "280.00"), ("37.5", "35.0"),
  ] {
    saved = saved.replace(now, then)
  }

  tab.store(:local, "claims", saved)
  tab.reload()
  expect wording(tab)[1].contains("Total: €354.60 of €389.60")
  expect stamp(tab)[2] == "€354.60" and tab.texts(css(".cause strong"))[1] == "−€35.00"
  expect table_rows(tab, ".amounts") == [
    "1. Water pump WP-2186 |  |  | €74.60 | €74.60",
    "1. Labor at €84.00 an hour | 225 min | 200 min | €315.00 | €280.00",
    "Total | 225 min | 200 min | €389.60 | €354.60",
  ]

  tab.click("All claims")
  expect table_rows(tab, ".claims") == [
    "K-MS 2041 | Water pump | A-4471 | 25 Nov 2026 | Sent | €389.60 | €354.60 | 2027-001 | 1 Mar 2027 | €354.60 | ",
  ]
}

test "a claim is withdrawn only after confirming, and is then an ordinary one" {
  tab = open_tab("/")
  tab.click("Remove repair 2")
  unsent = wording(tab)
  send(tab)
  tab.click("Withdraw…")
  tab.click("Cancel")
  expect stamp(tab) == ["2027-001", "1 Mar 2027", "€384.60"]
  withdraw(tab)
  expect wording(tab) == unsent
  tab.click("Undo")
  expect stamp(tab) == ["€468.50"] and tab.is_visible("Back to the form")
}

test "a claim that's sent again has a new number and date, and names the last one that it had" {
  tab = tab_with_a_sent_claim()
  withdraw(tab)
  wait(24h)
  send(tab)
  expect stamp(tab) == ["2027-002", "2 Mar 2027", "2027-001", "€468.50"]
  withdraw(tab)
  tab.reload()
  send(tab)
  expect wording(tab)[1].lines()[2..5]
    == ["Claim number: 2027-003", "Sent on: 2 Mar 2027", "Replaces: 2027-002"]
}

test "a number isn't given again after its claim is withdrawn and deleted" {
  tab = tab_with_a_sent_claim()
  withdraw(tab)
  tab.click("All claims")
  tab.click("Delete K-MS 2041")
  start_another(tab)
  send(tab)
  expect stamp(tab) == ["2027-002", "1 Mar 2027", "€468.50"]
}

test "a yes to withdrawing one number doesn't withdraw the next, which another tab has sent" {
  tab = tab_with_a_sent_claim()
  other = open_tab("/")
  tab.click("Withdraw…")
  withdraw(other)
  send(other)
  tab.click("Withdraw")
  expect tab.is_visible("2027-001 has changed in another tab, so nothing was done.")
  expect stamp(tab)[0] == "2027-002"
}

const pump_was_paid =
  "This water pump is already on claim 2027-001, and a failed part is paid once."

test "a sent pump is refused under another repair date, and that statement outlasts its reason" {
  tab = open_tab("/")
  tab.click("Remove repair 2")
  send(tab)
  open_example(tab, "Two repairs that share work")
  expect summary(tab) == "Falkenrath pays €468.50 of €611.00 claimed"
  tab.type("Repair date", "2026-11-26")
  expect summary(tab) == "Falkenrath pays €188.90 of €611.00 claimed"
  expect tab.texts(css("#repair-1 .refusal p")) == [pump_was_paid]
  expect table_rows(tab, ".labor").last() == "Total | 100 min | 100 min"

  send(tab)
  before = wording(tab)
  expect stamp(tab) == ["2027-002", "1 Mar 2027", "€188.90"]
    and before.all(text => text.contains(pump_was_paid))
  open_row(tab, 2)
  withdraw(tab)
  open_row(tab, 1)
  expect wording(tab) == before
  open_row(tab, 2)
  send(tab)
  expect stamp(tab) == ["2027-003", "1 Mar 2027", "2027-001", "€384.60"]
}

// The pump that was fitted at the first example's visit, and then failed too.
fn replacement(failed: (Str, Str), repaired_on: Str) -> Pump {
  fitted = ("2026-11-25", "152,900")
  Pump { old_part: "WP-2186", new_part: "WP-2186", fitted, failed, repaired_on }
}

// The pump that came out when the first example's was fitted.
const earlier_pump = Pump {
  fitted: ("2024-03-01", "90,000"),
  failed: ("2025-06-16", "118,400"),
  repaired_on: "2025-06-17",
}

test "the replacement's own failure can be claimed, but not a pump that was fitted a day sooner" {
  sender = tab_with_a_sent_claim()
  tab = open_tab("/")
  claim_a_pump(tab, replacement(("2027-02-08", "156,000"), "2027-02-10"))
  expect summary(tab) == "Falkenrath pays €384.60 of €384.60 claimed"
  tab.type("Fitted on", "2026-11-24")
  expect summary(tab) == "Falkenrath pays €0.00 of €384.60 claimed"
    and tab.texts(css(".refusal p")) == [pump_was_paid]
  withdraw(sender)
  expect summary(tab) == "Falkenrath pays €384.60 of €384.60 claimed"
}

test "the pump before a sent one can be claimed, but not if it was replaced a day later" {
  tab = tab_with_a_sent_claim()
  claim_a_pump(tab, earlier_pump)
  expect summary(tab) == "Falkenrath pays €372.40 of €372.40 claimed"
  tab.type("Repair date", "2025-06-18")
  expect summary(tab) == "Falkenrath pays €0.00 of €372.40 claimed"
    and tab.texts(css(".refusal p")) == [pump_was_paid]
  tab.type("Registration", "K-MS 2042")
  expect summary(tab) == "Falkenrath pays €372.40 of €372.40 claimed"
}

test "a paid part's other reasons still show, and without a repair date nothing is compared" {
  tab = tab_with_a_sent_claim()
  open_example(tab, "Two repairs that share work")
  tab.type("Registration", "k ms2041")
  tab.type("Repair date", "2026-11-26")
  tab.type(css("#field-new_part-1"), "WP-4415")
  misfit = "WP-4415 doesn't fit this car. It isn't listed for the D20 engine."
  expect tab.texts(css("#repair-1 .refusal p")) == [misfit, pump_was_paid]
  expect tab.texts(css(".ruling")) == ["Refused", "Refused"]
  tab.type("Repair date", "")
  expect tab.texts(css(".refusal p")) == [misfit]
}

test "no number is shown for a claim that couldn't be saved" {
  tab = open_tab("/")
  change_job_card(tab)
  tab.set_storage_full(true)
  send(tab)
  expect tab.is_visible("This browser couldn't save the claim, so it isn't marked as sent.")
  expect stamp(tab) == ["€468.50"]

  tab.set_storage_full(false)
  send(tab)
  tab.reload()
  tab.click("Statement")
  expect stamp(tab) == ["2027-001", "1 Mar 2027", "€468.50"]
}

test "a number isn't given again after the saved claims are damaged" {
  tab = tab_with_a_sent_claim()
  tab.store(:local, "claims", "damaged")
  tab.reload()
  change_job_card(tab)
  send(tab)
  expect stamp(tab)[0] == "2027-002"
}

test "a stray character in a registration doesn't get a visit or its parts paid again" {
  tab = tab_with_a_sent_claim()
  start_another(
    tab,
    plate: each(
      "K-MS\u{200b} 2041",
      "K-MS 2041\u{200e}",
      "\u{202a}K-MS 2041\u{202c}",
      "K.MS 2041",
      "k:ms/2041",
    ),
  )
  expect newest(tab) == ["Draft", "€0.00", "€0.00"] and tab.is_visible("Open that claim")

  tab.type("Repair date", "2026-11-26")
  expect newest(tab) == ["Nothing due", "€611.00", "€0.00"]
  expect tab.texts(css(".refusal p"))
    == [pump_was_paid, pump_was_paid.replace("water pump", "thermostat")]
  tab.type("Registration", "K-MS 2042")
  expect newest(tab) == ["Complete", "€611.00", "€468.50"]
}

fn is_plate_marked(tab: BrowserTab) -> Bool {
  tab.count(css("#field-plate-0[aria-invalid=true]")) == 1
    and tab.texts(css(".mistake")) == ["That has no letter or digit."]
}

test "a registration with no letter or digit is marked, and its claim is a draft" {
  tab = open_tab("/")
  change_job_card(tab)
  tab.type("Registration", each("-", "?", "\u{200b}"))
  expect newest(tab) == ["Draft", "€611.00", "€468.50"] and is_plate_marked(tab)
  expect why_not(tab) == ["This is a draft, so it can't be marked as sent."]
}

test "an umlaut makes another car, in either case" {
  tab = open_tab("/")
  start_another(tab, plate: "TÖL-A 1")
  send(tab)
  start_another(tab, plate: "töl a1")
  expect newest(tab) == ["Draft", "€0.00", "€0.00"]
  tab.type("Registration", "TOL-A 1")
  expect newest(tab) == ["Complete", "€611.00", "€468.50"]
}

// The release that allowed it saved these: the first example, sent as K-MS 2041, K.MS 2041 and "-".
// The statement is the first one's, as it was copied then.
const three_for_one_visit: [u8] = embed "saved_before/three_for_one_visit.json"
const their_statement: [u8] = embed "saved_before/statement.txt"

fn tab_with_saved(claims: [u8]) -> BrowserTab {
  tab = open_tab("/")
  tab.store(:local, "claims", claims.utf8_lossy())
  tab.reload()
  tab
}

test "claims that couldn't be sent now stay as they were sent, and can still be credited" {
  tab = tab_with_saved(three_for_one_visit)
  expect totals(tab) == ["€1,405.50", "€0.00"]
  expect listed(tab, [:state]) == ["Sent", "Sent", "Sent"]
  for index, plate in ["K-MS 2041", "K.MS 2041", "-"] {
    open_row(tab, 3 - index)
    expect wording(tab)[1] + "\n"
      == their_statement.utf8_lossy().replace("K-MS 2041", plate).replace("-001", "-00{index + 1}")
  }

  open_row(tab, 2)
  record_note(tab, "G-1", "400")
  tab.reload()
  expect totals(tab) == ["€1,005.50", "€0.00"]
  open_row(tab, 1)
  withdraw(tab)
  expect newest(tab)[0] == "Draft" and is_plate_marked(tab)
}

// A pump that was fitted, and failed, on 25 Nov.
fn days_pump(repaired_on: Str) -> Pump {
  fitted = ("2026-11-25", "152,890")
  failed = ("2026-11-25", "152,900")
  Pump { new_part: "WP-2186", fitted, failed, repaired_on, minutes: "225" }
}

// That claim, sent with each repair date by a release that didn't keep a part's day of failure.
const pump_on_25_nov: [u8] = embed "saved_before/pump_on_25_nov.json"
const pump_on_26_nov: [u8] = embed "saved_before/pump_on_26_nov.json"

test "a pump that failed on the day it was fitted is paid once, and its replacement is paid too" {
  (first, second) = each(("2026-11-25", "2026-11-26"), ("2026-11-26", "2026-11-25"))
  tab = if each(false, true) {
    tab_with_saved(if first == "2026-11-25" { pump_on_25_nov } else { pump_on_26_nov })
  } else {
    sender = open_tab("/")
    claim_a_pump(sender, days_pump(first))
    send(sender)
    sender
  }

  expect newest(tab) == ["Sent", "€422.10", "€384.60"]
  claim_a_pump(tab, days_pump(second))
  expect newest(tab) == ["Nothing due", "€422.10", "€0.00"]
  expect tab.texts(css(".refusal p")) == [pump_was_paid]

  // A pump that was fitted on 25 Nov can't be the replacement for one that came out a day later.
  claim_a_pump(tab, replacement(("2027-01-07", "155,000"), "2027-01-08"))
  expect newest(tab)[2] == if first == "2026-11-25" { "€384.60" } else { "€0.00" }
}
