import test_tabs { css, open_tab }
import ./views/helpers { open_example, record_note, save_details, tab_with_a_sent_claim }

with test_tabs

test "every screen fits a phone" {
  tab = open_tab("/")
  tab.resize(360, 740)
  open_example(tab, "Three repairs, and one a day too late")
  for screen in ["Claim form", "Statement", "All claims", "Catalog"] {
    tab.click(screen)
    expect not tab.overflows_horizontally(css("html"))
  }
}

test "the garage's details can be entered on a phone, with room for a mistake" {
  tab = open_tab("/")
  tab.resize(360, 740)
  save_details(tab, iban: "DE89 3704 0044 0532 0130 01")
  box = tab.bounding_box(css("dialog"))
  expect box.x >= 0.0 and box.x + box.width <= 360.0 and box.y + box.height <= 740.0
  expect tab.count(css(".mistake")) == 1 and not tab.overflows_horizontally(css("dialog"))
}

test "a sent claim and its credit notes fit a phone, and an unsent one's card has no blank lines" {
  tab = tab_with_a_sent_claim()
  tab.resize(360, 740)
  record_note(tab, "GS-2027-03-000123456789/Remscheid/Garantie", "400")
  for screen in ["Claim form", "Statement", "All claims"] {
    tab.click(screen)
    expect not tab.overflows_horizontally(css("html"))
  }

  tab.click("Statement")
  tab.click(css(".notes tbody button"))
  expect tab.is_visible("Cancel") and not tab.overflows_horizontally(css("dialog h2"))
  tab.click("Cancel")

  tab.click("New claim")
  tab.click("All claims")
  expect tab.texts(css(".claims tbody tr:nth-child(1) > *"))
    == ["No registration", "1 Mar 2027", "Draft", "€0.00", "€0.00", ""]
  expect tab.texts(css(".claims tbody tr:nth-child(2) > *"))[7..10]
    == ["2027-001", "1 Mar 2027", "€68.50"]
}

test "at 900 px, All claims shows what's outstanding without scrolling, even beside wide rows" {
  tab = tab_with_a_sent_claim()
  if each(false, true) {
    open_example(tab, "A successor that doesn't fit")
    tab.type("Job card (optional)", "2027/03/000123456789_Sommer")
    tab.click("New claim")
  }

  tab.resize(900, 700)
  tab.click("All claims")
  cell = css(".claims tbody tr:last-child > :nth-child(10)")
  (amount, panel) = (tab.bounding_box(cell), tab.bounding_box(css(".claims")))
  expect tab.texts(cell) == ["€468.50"] and not tab.overflows_horizontally(css("html"))
  expect amount.x + amount.width <= panel.x + panel.width - 16.0
}

test "on a phone, the total stays in sight and a refusal is explained at its repair" {
  tab = open_tab("/")
  tab.resize(360, 740)
  expect tab.count(css(".refusal")) == 0
  tab.type(css("#field-failed_km-1"), "180000")
  tab.type(css("#field-failed_km-2"), "178400")
  expect tab.texts(css("#repair-1 .refusal p"))
    == ["The 60,000 km cover ended at 178,400 km, 1,600 km before the part failed."]
  expect tab.texts(css(".running-total > *")) == ["€188.90", "of €611.00", "Summary"]
  tab.click(css(".running-total"))
  expect tab.bounding_box(css("#summary .paid")).y < 680.0
}

test "on a phone, the warning of unsaved changes stays in sight on every screen" {
  tab = open_tab("/")
  tab.resize(360, 740)
  tab.set_storage_full(true)
  tab.type(css("#field-minutes-2"), "90")
  for screen in ["Statement", "All claims", "Catalog", "Claim form"] {
    box = tab.bounding_box(css(".unsaved"))
    expect box.y >= 0.0
      and box.y + box.height <= 300.0
      and not tab.overflows_horizontally(css("html"))
    tab.click(screen)
  }
}

test "random clicking and typing never breaks the page" {
  set_time_limit(120s)
  open_tab("/").run_random_steps(80)
}

test "random clicking and typing never breaks a sent claim's page" {
  set_time_limit(120s)
  tab = tab_with_a_sent_claim()
  record_note(tab, "G-1", "400")
  tab.run_random_steps(60)
}
