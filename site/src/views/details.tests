import test_tabs { BrowserTab, css, open_tab }
import ./helpers { save_details }

with test_tabs

const first_iban = "DE89 3704 0044 0532 0130 00"
const second_iban = "DE02 1203 0000 0000 2020 51"

fn kept(tab: BrowserTab) -> List<Text> {
  tab.click("Garage details")
  values: List<Text> = [tab.value("Customer number"), tab.value("IBAN")]
  tab.click("Cancel")
  values
}

test "the details can be saved from any screen, outlast a reload, and are cleared when blank" {
  tab = open_tab("/")
  tab.click(each("Claim form", "Statement", "All claims", "Catalog"))
  expect kept(tab) == ["", ""]
  save_details(tab)
  expect tab.is_visible("The garage's details were saved.") and not tab.is_visible("Save")
  tab.reload()
  expect kept(tab) == ["004711", first_iban]
  save_details(tab, customer_number: " ")
  expect kept(tab) == ["", first_iban]
}

test "a wrong IBAN is marked with its reason, and the customer number beside it isn't kept" {
  tab = open_tab("/")
  save_details(tab)
  mismatch = "The check digits don't match, so look for a wrong or swapped digit."
  misshapen = "Give a German IBAN, which is DE and 20 digits."
  for (iban, reason) in [
    ("DE89 3704 0044 0532 0130 01", mismatch),
    ("DE89 3704 0044 0532 0310 00", mismatch),
    ("DE89 3704 0044 0532 0130 0", misshapen),
    ("DE99 1203 0000 0000 2020 51", mismatch),
    ("AT61 1904 3002 3457 3201", misshapen),
  ] {
    save_details(tab, customer_number: "5555", iban: iban)
    expect tab.texts(css(".mistake")) == [reason]
    expect tab.count(css("#field-iban-0[aria-invalid=true]")) == 1
    tab.click("Cancel")
    expect kept(tab) == ["004711", first_iban]
  }
}

test "a wrong customer number is marked with its reason, and the IBAN beside it isn't kept" {
  tab = open_tab("/")
  for number in ["123", "12345678901", "47 11", "K4711"] {
    save_details(tab, customer_number: number)
    expect tab.texts(css(".mistake")) == ["Give 4 to 10 digits, and nothing else."]
    expect tab.count(css("#field-customer_number-0[aria-invalid=true]")) == 1
    tab.click("Cancel")
    expect kept(tab) == ["", ""]
  }

  for number in ["0000", "1234567890"] {
    save_details(tab, customer_number: number)
    expect kept(tab) == [number, first_iban]
  }
}

test "two mistakes are both marked, and each mark goes when it's mended" {
  tab = open_tab("/")
  save_details(tab, customer_number: "1", iban: "DE")
  expect tab.count(css(".mistake")) == 2
  tab.type("IBAN", second_iban)
  expect tab.count(css(".mistake")) == 1
  tab.type("Customer number", "1234")
  tab.click("Save")
  expect kept(tab) == ["1234", second_iban]
}

test "details that the browser can't save aren't kept, and the page says so" {
  tab = open_tab("/")
  had_some = each(false, true)
  if had_some { save_details(tab) }
  tab.set_storage_full(true)
  save_details(tab, customer_number: "1234567890", iban: second_iban)
  expect tab.is_visible("This browser couldn't save the details, so they haven't changed.")
  tab.click("Cancel")
  expect kept(tab) == if had_some { ["004711", first_iban] } else { ["", ""] }

  tab.set_storage_full(false)
  save_details(open_tab("/"), iban: second_iban)
  expect kept(tab) == ["004711", second_iban]
  save_details(tab, customer_number: "5555")
  tab.reload()
  expect kept(tab) == ["5555", first_iban]
}

test "saved details that are damaged aren't used, and the form says so until they're replaced" {
  tab = open_tab("/")
  tab.store(:local, "details", each("damaged", `{"iban":"DE99120300000000202051"}`))
  tab.reload()
  warning = "The details that were saved here couldn't be read."
  tab.click("Garage details")
  expect tab.is_visible(warning) and tab.value("IBAN") == ""
  tab.click("Save")
  tab.click("Garage details")
  expect not tab.is_visible(warning)
}
