// Registrations are compared by their letters and digits alone.
import test_tabs { css, open_tab }
import ../views/helpers {
  already_on, change_job_card, is_plate_marked, newest, send, start_another, summary,
  tab_with_a_sent_claim, why_not_sent,
}

with test_tabs

test "a stray character in a registration doesn't get a visit or its parts paid again" {
  tab = tab_with_a_sent_claim()
  start_another(
    tab,
    plate: each(
      "K-MS\u{200b} 2041",
      "K-MS 2041\u{200e}",
      "\u{202a}K-MS 2041\u{202c}",
      "K.MS 2041",
      "k:ms/2041",
    ),
  )
  expect newest(tab) == ["Draft", "€0.00", "€0.00"] and tab.is_visible("Open that claim")

  tab.type("Repair date", "2026-11-26")
  expect newest(tab) == ["Nothing due", "€611.00", "€0.00"]
  expect tab.texts(css(".refusal p"))
    == [already_on("2027-001"), already_on("2027-001", kind: "thermostat")]
  tab.type("Registration", "K-MS 2042")
  expect newest(tab) == ["Complete", "€611.00", "€468.50"]
}

test "a registration with no letter or digit is marked, and its claim is a draft" {
  tab = open_tab("/")
  change_job_card(tab)
  tab.type("Registration", each("-", "?", "\u{200b}"))
  expect newest(tab) == ["Draft", "€611.00", "€468.50"] and is_plate_marked(tab)
  expect why_not_sent(tab) == ["This is a draft, so it can't be marked as sent."]
}

test "an umlaut makes another car, in either case" {
  tab = open_tab("/")
  start_another(tab, plate: "TÖL-A 1")
  send(tab)
  start_another(tab, plate: "töl a1")
  expect newest(tab) == ["Draft", "€0.00", "€0.00"]
  tab.type("Registration", "TOL-A 1")
  expect newest(tab) == ["Complete", "€611.00", "€468.50"]
}

test "a part number can't have every stray character that a registration can" {
  tab = open_tab("/")
  change_job_card(tab)
  pump = css("#field-old_part-1")
  tab.type(pump, "wp/20.41")
  expect summary(tab) == "Falkenrath pays €468.50 of €611.00 claimed"
  for number in ["WP_2041", "WP:2041"] {
    tab.type(pump, number)
    expect tab.texts(css(".mistake")) == ["No such part number."]
    expect summary(tab) == "So far, Falkenrath pays €188.90 of €188.90 claimed"
  }

  tab.type(pump, "WP-2041")
  send(tab)
  start_another(tab, plate: "K_MS:2041")
  expect newest(tab) == ["Draft", "€0.00", "€0.00"]
  expect tab.is_visible("This visit already has a claim, and these repairs belong on that one.")
}
