import test_tabs { BrowserTab, css, open_tab }
import ./helpers {
  change_job_card, newest, record_note, save_details, send, stamp, tab_with_a_sent_claim, withdraw,
  wording,
}

with test_tabs

const first_iban = "DE89 3704 0044 0532 0130 00"
const second_iban = "DE02 1203 0000 0000 2020 51"

fn kept(tab: BrowserTab) -> List<Text> {
  tab.click("Garage details")
  values: List<Text> = [tab.value("Customer number"), tab.value("IBAN")]
  tab.click("Cancel")
  values
}

// The statement's lines between the garage's name and the job card. The screen and the copied text
// have to agree on them.
fn shown(tab: BrowserTab) -> List<Text> {
  copied = wording(tab)[1].lines().map(line => Text(line))
  values = tab.texts(css(".paper dd"))
  var facts = List<Text>()
  for i, label in tab.texts(css(".paper dt")) { facts.push("{label}: {values[i]}") }
  expect copied.join("\n").contains("\n{facts.join("\n")}\n\n") and facts[0].starts_with("Garage: ")
  facts[
    1..facts.find_where(fact => fact.starts_with("Job card: ")) else panic("there's no job card")
  ]
}

const both: List<Text> = ["Customer number: 004711", "IBAN: {first_iban}"]

fn tab_with_details() -> BrowserTab {
  tab = open_tab("/")
  save_details(tab)
  change_job_card(tab)
  tab
}

fn expect_both_in_print(tab: BrowserTab) {
  tab.set_printing(true)
  expect tab.is_visible("004711") and tab.is_visible(first_iban)
  expect not tab.is_visible("Garage details")
  tab.set_printing(false)
}

test "the details can be saved from any screen, outlast a reload, and are cleared when blank" {
  tab = open_tab("/")
  tab.click(each("Claim form", "Statement", "All claims", "Catalog"))
  expect kept(tab) == ["", ""]
  save_details(tab)
  expect tab.is_visible("The garage's details were saved.") and not tab.is_visible("Save")
  tab.reload()
  expect kept(tab) == ["004711", first_iban]
  save_details(tab, customer_number: " ")
  expect kept(tab) == ["", first_iban]
}

test "a wrong IBAN is marked with its reason, and the customer number beside it isn't kept" {
  tab = tab_with_details()
  mismatch = "The check digits don't match, so look for a wrong or swapped digit."
  misshapen = "Give a German IBAN, which is DE and 20 digits."
  for (iban, reason) in [
    ("DE89 3704 0044 0532 0130 01", mismatch),
    ("DE89 3704 0044 0532 0310 00", mismatch),
    ("DE89 3704 0044 0532 0130 0", misshapen),
    ("DE99 1203 0000 0000 2020 51", mismatch),
    ("AT61 1904 3002 3457 3201", misshapen),
  ] {
    save_details(tab, customer_number: "5555", iban: iban)
    expect tab.texts(css(".mistake")) == [reason]
    expect tab.count(css("#field-iban-0[aria-invalid=true]")) == 1
    tab.click("Cancel")
    expect kept(tab) == ["004711", first_iban] and shown(tab) == both
  }
}

test "a wrong customer number is marked with its reason, and the IBAN beside it isn't kept" {
  tab = open_tab("/")
  change_job_card(tab)
  for number in ["123", "12345678901", "47 11", "K4711"] {
    save_details(tab, customer_number: number)
    expect tab.texts(css(".mistake")) == ["Give 4 to 10 digits, and nothing else."]
    expect tab.count(css("#field-customer_number-0[aria-invalid=true]")) == 1
    tab.click("Cancel")
    expect kept(tab) == ["", ""] and shown(tab) == []
  }

  for number in ["0000", "1234567890"] {
    save_details(tab, customer_number: number)
    expect kept(tab) == [number, first_iban] and shown(tab)[0] == "Customer number: {number}"
  }
}

test "two mistakes are both marked, and each mark goes when it's mended" {
  tab = open_tab("/")
  save_details(tab, customer_number: "1", iban: "DE")
  expect tab.count(css(".mistake")) == 2
  tab.type("IBAN", second_iban)
  expect tab.count(css(".mistake")) == 1
  tab.type("Customer number", "1234")
  tab.click("Save")
  expect kept(tab) == ["1234", second_iban]
}

test "details that the browser can't save aren't kept, and the page says so" {
  tab = open_tab("/")
  had_some = each(false, true)
  if had_some { save_details(tab) }
  tab.set_storage_full(true)
  save_details(tab, customer_number: "1234567890", iban: second_iban)
  expect tab.is_visible("This browser couldn't save the details, so they haven't changed.")
  tab.click("Cancel")
  expect kept(tab) == if had_some { ["004711", first_iban] } else { ["", ""] }

  tab.set_storage_full(false)
  save_details(open_tab("/"), iban: second_iban)
  expect kept(tab) == ["004711", second_iban]
  save_details(tab, customer_number: "5555")
  tab.reload()
  expect kept(tab) == ["5555", first_iban]
}

test "saved details that are damaged aren't used, and the form says so until they're replaced" {
  tab = open_tab("/")
  tab.store(:local, "details", each("damaged", `{"iban":"DE99120300000000202051"}`))
  tab.reload()
  warning = "The details that were saved here couldn't be read."
  tab.click("Garage details")
  expect tab.is_visible(warning) and tab.value("IBAN") == ""
  tab.click("Save")
  tab.click("Garage details")
  expect not tab.is_visible(warning)
}

test "a saved claim gets the details on the screen, on paper and as text, and keeps its figures" {
  tab = open_tab("/")
  change_job_card(tab)
  expect shown(tab) == []
  save_details(tab)
  if each(false, true) { tab.reload() }
  expect wording(tab)[1].lines()[2..6] == [
    "Garage: Kfz-Werkstatt Sommer, Köln",
    "Customer number: 004711",
    "IBAN: DE89 3704 0044 0532 0130 00",
    "Job card: B-1",
  ]
  expect shown(tab) == both
  expect_both_in_print(tab)
  expect newest(tab) == ["Complete", "€611.00", "€468.50"]
}

test "an unchanged example shows no details and stays unchanged, but a blank draft shows them" {
  tab = open_tab("/")
  save_details(tab)
  expect shown(tab) == [] and not tab.is_visible("Mark as sent")
  expect tab.is_visible("This is an unchanged example, so it can't be marked as sent.")
  tab.click("Claim form")
  change_job_card(tab)
  expect shown(tab) == both and tab.is_visible("Mark as sent")
  tab.click("New claim")
  expect shown(tab) == both and newest(tab)[0] == "Draft"
}

test "a new IBAN shows at once in another tab, and a blank detail is left off" {
  tab = tab_with_details()
  other = open_tab("/")
  expect shown(other) == both
  save_details(tab, iban: second_iban)
  expect other.is_visible(second_iban)
  expect shown(other) == ["Customer number: 004711", "IBAN: {second_iban}"]
  save_details(tab, iban: "")
  expect shown(other) == ["Customer number: 004711"] and newest(other)[0] == "Complete"
  save_details(tab, customer_number: "")
  expect shown(other) == ["IBAN: {first_iban}"] and newest(other)[0] == "Complete"
}

test "a sent statement has both details, printed and copied too, and fits a phone" {
  tab = tab_with_details()
  send(tab)
  expect stamp(tab) == ["2027-001", "1 Mar 2027", "€468.50"] and shown(tab) == both
  expect_both_in_print(tab)
  tab.resize(360, 740)
  expect not tab.overflows_horizontally(css("html, .paper, .paper dl, .paper dd"))
  expect tab.bounding_box(css(".paper dd", text: first_iban)).height
    == tab.bounding_box(css(".paper dd", text: "004711")).height
}

test "a sent claim keeps the details that it was sent with, until it's withdrawn" {
  tab = tab_with_details()
  send(tab)
  before = wording(tab)
  other = open_tab("/")
  for (number, iban) in [("", ""), ("5555", second_iban)] {
    save_details(other, customer_number: number, iban: iban)
    expect wording(tab) == before
  }

  tab.reload()
  expect wording(tab) == before
  withdraw(tab)
  expect shown(tab) == ["Customer number: 5555", "IBAN: {second_iban}"]
  send(tab)
  expect shown(tab) == ["Customer number: 5555", "IBAN: {second_iban}"]
}

test "a claim that was sent without details doesn't get them later" {
  tab = tab_with_a_sent_claim()
  record_note(tab, "G-1", "400")
  (before, saved) = (wording(tab), tab.stored(:local, "claims"))
  save_details(tab)
  expect wording(tab) == before and tab.stored(:local, "claims") == saved
}
