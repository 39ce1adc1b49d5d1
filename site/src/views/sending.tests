import test_tabs { css, open_tab, wait }
import ./helpers {
  change_job_card, newest, open_example, send, send_the_van, stamp, start_another,
  tab_with_a_sent_claim, table_rows, why_not_sent, withdraw, wording,
}

with test_tabs

test "an unchanged example, a draft and a claim with nothing due each say why they can't be sent" {
  tab = open_tab("/")
  expect why_not_sent(tab) == ["This is an unchanged example, so it can't be marked as sent."]
  tab.click("Claim form")
  tab.type("Garage", "")
  expect why_not_sent(tab) == ["This is a draft, so it can't be marked as sent."]
  open_example(tab, "A successor that doesn't fit")
  change_job_card(tab)
  expect why_not_sent(tab) == ["Nothing is due on this claim, so it can't be marked as sent."]
}

test "being an unchanged example, or a draft, comes before having nothing due" {
  tab = open_tab("/")
  open_example(tab, "A successor that doesn't fit")
  expect newest(tab) == ["Nothing due", "€361.50", "€0.00"]
  expect why_not_sent(tab) == ["This is an unchanged example, so it can't be marked as sent."]
  tab.click("Claim form")
  tab.type("Garage", "")
  expect newest(tab) == ["Draft", "€361.50", "€0.00"]
  expect why_not_sent(tab) == ["This is a draft, so it can't be marked as sent."]
}

test "a sent statement has its number and date, printed and copied, also after a reload" {
  tab = tab_with_a_sent_claim()
  if each(false, true) { tab.reload() }
  expect wording(tab)[1].lines()[..5] == [
    "Warranty claim to Falkenrath Autoteile GmbH",
    "",
    "Claim number: 2027-001",
    "Sent on: 1 Mar 2027",
    "Garage: Kfz-Werkstatt Sommer, Köln",
  ]

  expect tab.is_visible(css(".follow-up"))
  tab.set_printing(true)
  expect stamp(tab) == ["2027-001", "1 Mar 2027", "€468.50"]
    and not tab.is_visible(css(".follow-up"))
}

test "sending adds the number and the date, and changes no other word" {
  tab = open_tab("/")
  open_example(tab, "Three repairs, and one a day too late")
  change_job_card(tab)
  before = wording(tab)
  tab.double_click("Mark as sent")
  tab.reload()
  after = wording(tab)
  expect after[0]
      .replace("Claim number: 2027-001", "")
      .replace("Sent on: 1 Mar 2027", "")
      .words()
      .list()
    == before[0].words().list()
  expect after[1].replace("Claim number: 2027-001\nSent on: 1 Mar 2027\n", "") == before[1]
}

test "a claim that's sent from another tab gets the next number" {
  other = open_tab("/")
  tab = tab_with_a_sent_claim()
  send_the_van(other)
  expect stamp(other) == ["2027-002", "1 Mar 2027", "€381.50"]
  expect stamp(tab) == ["2027-001", "1 Mar 2027", "€468.50"]
}

test "a sent claim can't be changed by an earlier Undo, or edited or deleted in any tab" {
  (tab, other) = (open_tab("/"), open_tab("/"))
  tab.click("Remove repair 2")
  send(tab)
  saved = tab.stored(:local, "claims")
  tab.click("Undo")
  expect tab.is_visible("Repair 2 can't come back until its claim is withdrawn.")
  expect stamp(tab) == ["2027-001", "1 Mar 2027", "€384.60"]
    and tab.stored(:local, "claims") == saved

  expect not tab.is_visible("Back to the form")
  expect other.count(css("main :is(input, select)")) == 0
  expect other.is_visible("This claim for €384.60 can't be changed unless it's withdrawn.")
  for it in [tab, other] {
    it.click("All claims")
    expect it.is_visible("Open K-MS 2041") and not it.is_visible("Delete K-MS 2041")
  }
}

// A test can't change the catalog, so this turns a saved claim into one from when the pump cost
// €10 less and labor was €84 an hour.
test "a sent claim keeps its figures, though the catalog and the labor rate now give others" {
  tab = open_tab("/")
  tab.click("Remove repair 2")
  send(tab)
  var saved = tab.stored(:local, "claims") else panic("nothing was saved")
  for (now, then) in [
    ("422.1", "389.6"), ("384.6", "354.6"), ("84.60", "74.60"), ("€90", "€84"),
    ("337.50", "315.00"), ("300.00", "280.00"), ("37.5", "35.0"),
  ] {
    saved = saved.replace(now, then)
  }

  tab.store(:local, "claims", saved)
  tab.reload()
  expect wording(tab)[1].contains("Total: €354.60 of €389.60")
  expect stamp(tab)[2] == "€354.60" and tab.texts(css(".cause strong"))[1] == "−€35.00"
  expect table_rows(tab, ".amounts") == [
    "1. Water pump WP-2186 |  |  | €74.60 | €74.60",
    "1. Labor at €84.00 an hour | 225 min | 200 min | €315.00 | €280.00",
    "Total | 225 min | 200 min | €389.60 | €354.60",
  ]

  tab.click("All claims")
  expect table_rows(tab, ".claims") == [
    "K-MS 2041 | Water pump | A-4471 | 25 Nov 2026 | Sent | €389.60 | €354.60 | 2027-001 | 1 Mar 2027 | €354.60 | ",
  ]
}

test "a claim is withdrawn only after confirming, and is then an ordinary one" {
  tab = open_tab("/")
  tab.click("Remove repair 2")
  unsent = wording(tab)
  send(tab)
  tab.click("Withdraw…")
  tab.click("Cancel")
  expect stamp(tab) == ["2027-001", "1 Mar 2027", "€384.60"]
  withdraw(tab)
  expect wording(tab) == unsent
  tab.click("Undo")
  expect stamp(tab) == ["€468.50"] and tab.is_visible("Back to the form")
}

test "a claim that's sent again has a new number and date, and names the last one that it had" {
  tab = tab_with_a_sent_claim()
  withdraw(tab)
  wait(24h)
  send(tab)
  expect stamp(tab) == ["2027-002", "2 Mar 2027", "2027-001", "€468.50"]
  withdraw(tab)
  tab.reload()
  send(tab)
  expect wording(tab)[1].lines()[2..5]
    == ["Claim number: 2027-003", "Sent on: 2 Mar 2027", "Replaces: 2027-002"]
}

test "a number isn't given again after its claim is withdrawn and deleted" {
  tab = tab_with_a_sent_claim()
  withdraw(tab)
  tab.click("All claims")
  tab.click("Delete K-MS 2041")
  start_another(tab)
  send(tab)
  expect stamp(tab) == ["2027-002", "1 Mar 2027", "€468.50"]
}

test "a yes to withdrawing one number doesn't withdraw the next, which another tab has sent" {
  tab = tab_with_a_sent_claim()
  other = open_tab("/")
  tab.click("Withdraw…")
  withdraw(other)
  send(other)
  tab.click("Withdraw")
  expect tab.is_visible("2027-001 has changed in another tab, so nothing was done.")
  expect stamp(tab)[0] == "2027-002"
}

test "no number is shown for a claim that couldn't be saved" {
  tab = open_tab("/")
  change_job_card(tab)
  tab.set_storage_full(true)
  send(tab)
  expect tab.is_visible("This browser couldn't save the claim, so it isn't marked as sent.")
  expect stamp(tab) == ["€468.50"]

  tab.set_storage_full(false)
  send(tab)
  tab.reload()
  tab.click("Statement")
  expect stamp(tab) == ["2027-001", "1 Mar 2027", "€468.50"]
}

test "a number isn't given again after the saved claims are damaged" {
  tab = tab_with_a_sent_claim()
  tab.store(:local, "claims", "damaged")
  tab.reload()
  change_job_card(tab)
  send(tab)
  expect stamp(tab)[0] == "2027-002"
}
