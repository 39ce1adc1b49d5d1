import ./examples { Example }
import ./form { Entry, Form }
import ./helpers { day }
import ./review { review }

fn settled(form: Form) -> Settlement { review(form, day("2027-01-01"), none).settlement }

fn reasons(form: Form) -> List<Text> { reductions(settled(form)).flat_map(cut => cut.reasons) }

test "labor cuts name the standard time and the shared steps" {
  expect reasons(Example.shared_work.form()) == [
    "225 min were booked, and the standard for the steps done is 200 min.",
    "Already paid with the water pump: pressure-test the cooling system (10 min), raise the car (10 min), drain the coolant (15 min), refill and bleed the coolant (20 min), road test (15 min). That leaves 30 min.",
  ]
}

test "a misfit names the engine or the build dates" {
  expect reasons(Example.wrong_pump.form()) == [
    "WP-1275 doesn't fit this car, though it succeeds WP-1120. It isn't listed for the B16 engine.",
  ]

  var form = Example.wrong_pump.form()
  form.built_on = day("2020-01-02")
  form.entries[0].new_part = "WP-1290"
  expect reasons(form) == [
    "WP-1120 was never right for this car. It's listed for B16 cars built Jan 2012 to Dec 2019, and this one is from Jan 2020.",
  ]
}

test "an expired warranty says where it ended, and by how much it was missed" {
  expect reasons(Example.high_mileage.form())
    == ["The 60,000 km cover ended at 261,000 km, 7,300 km before the part failed."]
  expect reasons(Example.big_job.form()).last()
    == "The 12-month cover ended on 14 Sep 2026, 1 day before the part failed."
}

test "the reductions make up the whole difference" (example: Example, minutes: [u8; 3]) {
  var form = example.form()
  for i in 0..form.entries.size { form.entries[i].minutes = "{minutes[i]}" }
  visit = settled(form)
  total = visit.total()
  expect reductions(visit).sum(cut => cut.amount) == total.asked() - total.due()
  expect reductions(visit).sum(cut => cut.minutes) == total.booked - total.allowed
}

test "a shared step is put down to the repair that's paid for it, and to no other" {
  var form = Example.big_job.form()
  form.entries[2].fitted_on = day("2026-01-01")
  expect reasons(form).last()
    == "Already paid with the water pump: raise the car (10 min), drive belt off and on (15 min). That leaves 10 min."
}

test "a part that's claimed twice on one visit is named" {
  var form = Example.shared_work.form()
  form.entries[1].old_part = "WP-2186"
  form.entries[1].new_part = "WP-2186"
  expect reasons(form).last() == "Another repair on this visit already replaces the water pump."
}

// Each of these is past the radiator's own limits, which aren't the water pump's.
test "a refusal is worded with every one of its reasons, in the terms of its own kind of part" {
  var form = Example.high_mileage.form()
  form.built_on = day("2020-09-01")
  form.entries = [
    Entry {
      ..form.entries[1],
      new_part: "RA-8030",
      fitted_on: day("2023-11-29"),
      fitted_km: "168,000",
    },
  ]
  expect reasons(form) == [
    "The 36-month cover ended on 29 Nov 2026, 2 days before the part failed.",
    "The 100,000 km cover ended at 268,000 km, 300 km before the part failed.",
    "RA-8200 was never right for this car. It's listed for K22 cars built Jan 2014 to Aug 2020, and this one is from Sep 2020.",
    "RA-8030 doesn't fit this car. It isn't listed for the K22 engine.",
  ]
}

test "the standard that a cut names leaves out the steps that weren't done" {
  var form = Example.shared_work.form()
  form.entries[0].skipped = [:road_test]
  expect reasons(form)[0] == "225 min were booked, and the standard for the steps done is 185 min."
}

// Only the road test is shared. The pump's other steps take 185 minutes, so it needs 5 of that.
test "a step that's split between two repairs is named with the other repair's share" {
  var form = Example.shared_work.form()
  form.entries[0].minutes = "190"
  form.entries[1].minutes = ""
  form.entries[1].skipped = [:pressure_test, :lift, :drain, :refill]
  expect reasons(form)
    == ["Already paid with the water pump: road test (5 min). That leaves 40 min."]
}
