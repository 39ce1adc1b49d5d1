import ./examples { Example }
import ./helpers { day }
import ./review { review }

fn text_of(form: Form) -> List<Text> {
  sheet = sheet_of(form, review(form, day("2027-01-01"), none), Details {})
  as_text(sheet).lines().map(line => Text(line))
}

test "a complete claim's text gives each repair its own history, and isn't marked as a draft" {
  var form = Example.shared_work.form()
  form.entries[1].fitted_on = day("2026-01-02")
  text = text_of(form)
  expect text[0] == "Warranty claim to Falkenrath Autoteile GmbH"
  expect text[10..15] == [
    "1. Water pump: accepted",
    "WP-2041 was fitted on 17 Jun 2025 at 118,400 km, and failed on 23 Nov 2026 at 152,900 km. It was replaced by WP-2186. Fault: Coolant leaking from the shaft seal",
    "",
    "2. Thermostat: accepted",
    "TH-3105 was fitted on 2 Jan 2026 at 118,400 km, and failed on 23 Nov 2026 at 152,900 km. It was replaced by TH-3220. Fault: Stuck open",
  ]
}

test "a repair after an incomplete one is still listed, under its own number" {
  var form = Example.shared_work.form()
  form.entries[0].old_part = ""
  expect text_of(form).filter(line => line.contains("€")) == [
    "2. Thermostat TH-3220: €38.90 of €38.90",
    "2. Labor at €90.00 an hour: €150.00 of €150.00 (100 min allowed of 100 min)",
    "Total: €188.90 of €188.90 (100 min allowed of 100 min)",
  ]
}

fn number_in(text: Str) -> Int {
  text.bytes.filter(byte => byte.is_digit()).parse_digits(10) else 0
}

test "each column of the statement adds up to its total" (minutes: [u8; 3], is_blank: [Bool; 3]) {
  var form = each(Example.all).form()
  for i in 0..form.entries.size {
    form.entries[i].minutes = "{Int(minutes[i]) * 4}"
    if is_blank[i] { form.entries[i].new_part = "" }
  }

  var items = lines(review(form, day("2027-01-01"), none).settlement)
  total = items.pop() else panic("there's no total")
  expect items.sum(line => number_in(line.booked)) == number_in(total.booked)
  expect items.sum(line => number_in(line.allowed)) == number_in(total.allowed)
  expect items.sum(line => number_in(line.claimed)) == number_in(total.claimed)
  expect items.sum(line => number_in(line.paid)) == number_in(total.paid)
}

test "the garage's details add their two lines to a claim's text, and change no other" {
  var form = Form { ..each(Example.all).form(), job_card: "B-1" }
  if each(false, true) { form.entries[0].new_part = "" }
  details = Details { customer_number: "004711", iban: "DE89370400440532013000" }
  text = as_text(sheet_of(form, review(form, day("2027-01-01"), none), details)).lines()
  expect text[3..5] == ["Customer number: 004711", "IBAN: DE89 3704 0044 0532 0130 00"]
  expect (text[..3] + text[5..]).join("\n") == text_of(form).join("\n")
}
