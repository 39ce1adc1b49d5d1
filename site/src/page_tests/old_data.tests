// What earlier releases left in people's browsers. It's all in saved_before/, as they saved it.
import test_tabs { BrowserTab, css, open_tab }
import ../views/helpers {
  already_on, fill_in, is_plate_marked, listed, newest, open_row, record_note, save_details,
  start_another, summary, totals, withdraw, wording,
}

with test_tabs

// One visit on two claims, from before a claim could be sent.
const one_visit_on_two: [u8] = embed "saved_before/one_visit_on_two.json"

// The first example, sent as K-MS 2041, K.MS 2041 and "-" by a release that allowed it. The
// statement is the first one's, as it was copied then.
const three_for_one_visit: [u8] = embed "saved_before/three_for_one_visit.json"
const their_statement: [u8] = embed "saved_before/statement.txt"

// A pump that was fitted and failed on 25 Nov, sent with each repair date by a release that didn't
// save a part's day of failure. failed_parts.tests tries these beside ones that are sent today.
pub const pump_on_25_nov: [u8] = embed "saved_before/pump_on_25_nov.json"
pub const pump_on_26_nov: [u8] = embed "saved_before/pump_on_26_nov.json"

// That release also sent this: the first example with a pump that was refused, and a thermostat
// that was fitted and failed on 25 Nov.
const refused_pump: [u8] = embed "saved_before/refused_pump.json"

pub fn tab_with_saved(claims: [u8]) -> BrowserTab {
  tab = open_tab("/")
  tab.store(:local, "claims", claims.utf8_lossy())
  tab.reload()
  tab
}

test "claims that were saved earlier still open, and are compared without being rewritten" {
  tab = tab_with_saved(one_visit_on_two)
  expect tab.value("Job card (optional)") == "A-2"
    and summary(tab) == "So far, Falkenrath pays €0.00 of €0.00 claimed"
  expect tab.stored(:local, "claims") == one_visit_on_two.utf8_lossy()
  tab.click("Open that claim")
  expect summary(tab) == "Falkenrath pays €384.60 of €422.10 claimed"
  expect listed(tab, [:state]) == ["Draft", "Complete"] and totals(tab) == ["€0.00", "€0.00"]
}

test "claims that couldn't be sent now stay as they were sent, and can still be credited" {
  tab = tab_with_saved(three_for_one_visit)
  expect totals(tab) == ["€1,405.50", "€0.00"]
  expect listed(tab, [:state]) == ["Sent", "Sent", "Sent"]
  for index, plate in ["K-MS 2041", "K.MS 2041", "-"] {
    open_row(tab, 3 - index)
    expect wording(tab)[1] + "\n"
      == their_statement.utf8_lossy().replace("K-MS 2041", plate).replace("-001", "-00{index + 1}")
  }

  open_row(tab, 2)
  record_note(tab, "G-1", "400")
  tab.reload()
  expect totals(tab) == ["€1,005.50", "€0.00"]
  open_row(tab, 1)
  withdraw(tab)
  expect newest(tab)[0] == "Draft" and is_plate_marked(tab)
}

test "an old claim's part gets its own day of failure, and not that of a refused repair before it" {
  tab = tab_with_saved(refused_pump)
  expect newest(tab) == ["Sent", "€644.40", "€188.90"]
  start_another(tab)
  fill_in(tab, [
    (css("#field-fitted_on-2"), "2026-11-25"),
    (css("#field-fitted_km-2"), "152,900"),
    (css("#field-failed_on-2"), "2026-11-25"),
    ("Repair date", "2026-11-26"),
  ])
  expect tab.texts(css(".ruling")) == ["Accepted", "Refused"]
  expect tab.texts(css(".refusal p")) == [already_on("2027-001", kind: "thermostat")]
  expect summary(tab) == "Falkenrath pays €384.60 of €611.00 claimed"
}

test "the garage's lines and the total are set off on an old statement, as on a new one" {
  tab = tab_with_saved(refused_pump)
  tab.click("Statement")
  set_off = css(".paper .garage dt, .amounts .total")
  expect tab.texts(set_off) == ["Garage", "Total", "325 min", "100 min", "€644.40", "€188.90"]

  save_details(tab)
  withdraw(tab)
  expect tab.texts(set_off)[..4] == ["Garage", "Customer number", "IBAN", "Total"]
}
