import ./form { Entry }
import ./helpers { day }

fn pump() -> Entry {
  Entry {
    id: 1,
    old_part: "wp 2041",
    new_part: "WP-2186",
    fitted_on: day("2025-06-01"),
    fitted_km: "100.000",
    failed_on: day("2026-06-01"),
    failed_km: "120000",
  }
}

fn form_with(entry: Entry) -> Form {
  Form {
    garage: "Kfz Sommer",
    repaired_on: day("2026-06-03"),
    plate: "K-AB 12",
    model: :kranich,
    engine: :d20,
    built_on: day("2016-04-12"),
    entries: [entry],
  }
}

fn reviewed(form: Form) -> Review { review(form, day("2027-01-01"), none) }

// Each mistake also has to keep the repair from being paid.
fn mistakes(form: Form) -> List<Text> {
  found = reviewed(form)
  expect not found.is_complete() and found.settlement.total().due() == 0
  (found.gaps + found.entry_gaps[0]).map(gap => "{gap.field.label}: {gap.mistake else "blank"}")
}

fn entry_mistakes(entry: Entry) -> List<Text> { mistakes(form_with(entry)) }

test "a blank time claims the standard time of the steps that were done" {
  expect reviewed(form_with(pump())).is_complete()
  expect reviewed(form_with(pump())).settlement.total().booked == 200
  shorter = Entry { ..pump(), skipped: [:road_test, :swap_pump, :bumper] }
  expect reviewed(form_with(shorter)).settlement.total().booked == 185
}

test "a part has to be in the catalog, and be replaced by its own kind" {
  expect entry_mistakes(Entry { ..pump(), old_part: "WP-9" })
    == ["Failed part: No such part number."]
  expect entry_mistakes(Entry { ..pump(), new_part: " " }) == ["New part: blank"]
  expect entry_mistakes(Entry { ..pump(), new_part: "TH-3220" })
    == ["New part: That's a different kind of part from the one that failed."]
}

test "dates have to come in order" {
  expect entry_mistakes(Entry { ..pump(), fitted_on: day("2016-04-11") })
    == ["Fitted on: That's before the car was built."]
  expect entry_mistakes(Entry { ..pump(), failed_on: day("2025-05-31") })
    == ["Failed on: That's before the part was fitted."]
  expect entry_mistakes(Entry { ..pump(), failed_on: day("2026-06-04") })
    == ["Failed on: That's after the repair date."]
  expect entry_mistakes(Entry { ..pump(), failed_on: day("9999-12-31") })
    == ["Failed on: That's in the future."]
  expect reviewed(form_with(Entry { ..pump(), failed_on: day("2026-06-03") })).is_complete()
}

test "a part can fail on the day and at the mileage that it was fitted" {
  at_once = Entry { ..pump(), fitted_on: day("2026-06-01"), fitted_km: "120000" }
  found = reviewed(form_with(at_once))
  expect found.is_complete() and found.settlement.total().due() == 384.60
}

test "a part can be fitted on the day that the car was built" {
  found = reviewed(form_with(Entry { ..pump(), fitted_on: day("2016-04-12") }))
  expect found.is_complete() and found.settlement.rulings is [:refused(_, [:too_old])]
}

test "a part can be fitted, fail and be replaced today, but not tomorrow" {
  date = day("2027-01-01")
  form = Form {
    ..form_with(Entry { ..pump(), fitted_on: date, failed_on: date }),
    repaired_on: date,
  }

  expect review(form, date, none).is_complete()

  early = review(form, day("2026-12-31"), none)
  expect (early.gaps + early.entry_gaps[0]).map(gap => (gap.field, gap.mistake)) == [
    (:repaired_on, "That's in the future."),
    (:fitted_on, "That's in the future."),
    (:failed_on, "That's in the future."),
  ]
}

test "each blank field is the one that's asked for" {
  blank = reviewed(Form { entries: [Entry { id: 1 }] })
  expect blank.gaps.map(gap => gap.field)
    == [:plate, :model, :engine, :built_on, :garage, :repaired_on]
  expect blank.entry_gaps[0].map(gap => gap.field)
    == [:old_part, :new_part, :fitted_on, :fitted_km, :failed_on, :failed_km]
  expect (blank.gaps + blank.entry_gaps[0]).all(gap => gap.mistake is none)
}

test "a mileage that can't be read is marked at its own field" {
  expect entry_mistakes(Entry { ..pump(), fitted_km: "0,500" })
    == ["Mileage at fitting: Give whole kilometers, such as 84200."]
  expect entry_mistakes(Entry { ..pump(), failed_km: "120k" })
    == ["Mileage at failure: Give whole kilometers, such as 84200."]
}

test "an odometer can't run backward, and a time has to be readable" {
  expect entry_mistakes(Entry { ..pump(), failed_km: "99999" })
    == ["Mileage at failure: That's less than the mileage at fitting."]
  expect entry_mistakes(Entry { ..pump(), minutes: "2.5" })
    == ["Time booked: Give whole minutes, such as 95."]
}

test "the car has to be one that was built" {
  expect mistakes(Form { ..form_with(pump()), engine: :k22 })
    == ["Engine: This model never had that engine."]
  expect mistakes(Form { ..form_with(pump()), built_on: day("2012-12-31") })
    == ["Build date: This model was built from 2013 to 2025."]
}

test "a model was built from the first day of its first year to the last day of its last" {
  lerche = Form { model: :lerche, engine: :b14 }
  expect read_car(Form { ..lerche, built_on: day(each("2012-01-01", "2023-12-31")) }) is not none
  expect read_car(Form { ..lerche, built_on: day(each("2011-12-31", "2024-01-01")) }) is none
}

test "a claim is worked out without a garage or a plate, but isn't complete" {
  found = reviewed(Form { ..form_with(pump()), garage: "", plate: "" })
  expect not found.is_complete() and found.settlement.total().due() == 384.60
}

test "a claim with no repairs isn't complete" {
  expect not reviewed(Form { ..form_with(pump()), entries: [] }).is_complete()
}

test "a repair goes without a ruling only when some field says why" (
  other: Entry,
  swaps: [Bool; 7],
) {
  var entry = pump()
  if swaps[0] { entry.old_part = other.old_part }
  if swaps[1] { entry.new_part = other.new_part }
  if swaps[2] { entry.fitted_on = other.fitted_on }
  if swaps[3] { entry.fitted_km = other.fitted_km }
  if swaps[4] { entry.failed_on = other.failed_on }
  if swaps[5] { entry.failed_km = other.failed_km }
  if swaps[6] { entry.minutes = other.minutes }
  found = reviewed(form_with(entry))
  expect (found.settlement.rulings[0] is :incomplete) == not found.is_complete()
}
