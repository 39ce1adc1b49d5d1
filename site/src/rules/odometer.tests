import ./examples { Example }
import ./form { Entry, Form }
import ./helpers { day }
import ./gaps { Field }
import ./review { Review, review }
import ./words

fn reviewed(form: Form) -> Review { review(form, day("2027-01-01"), none) }

// Whether the claim is complete, and the cents that are due.
fn outcome(form: Form) -> (Bool, Int) {
  found = reviewed(form)
  (found.is_complete(), found.settlement.total().due().units)
}

// The pump failed on 23 November at 152,900 km.
fn thermostat_fails(date: Str, km: Str) -> Form {
  var form = Example.shared_work.form()
  form.entries[1].failed_on = day(date)
  form.entries[1].failed_km = km
  form
}

test "readings may differ by 2,000 km for each day, counting both, and never run backward" {
  expect outcome(thermostat_fails("2026-11-23", each("150,900", "154,900"))) == (true, 468_50)
  expect outcome(thermostat_fails("2026-11-24", each("152,900", "156,900"))) == (true, 468_50)
  expect outcome(thermostat_fails("2026-11-23", each("150,899", "154,901"))) == (false, 0)
  expect outcome(thermostat_fails("2026-11-24", each("152,899", "156,901"))) == (false, 0)
}

test "a repair that's incomplete anyway isn't compared" {
  var form = thermostat_fails("2026-11-23", "252,900")
  form.entries[1].minutes = "soon"
  expect reviewed(form).entry_gaps.map(gaps => gaps.map(gap => gap.field)) == [[], [:minutes]]
  expect outcome(form) == (false, 384_60)
}

test "a repair's own two readings aren't compared" {
  var form = Example.shared_work.form()
  form.entries = [Entry { ..form.entries[0], fitted_on: day("2026-11-22") }]
  expect outcome(form) == (true, 384_60)
}

// Readings are drawn from a few days around the new year, and from a few thousand kilometers.
type Few = Int where 0 <= it <= 3
data Point { day: Few, km: Few, is_one_over: Bool }
data Drawn { one: Point, other: Point, has_no_part: Bool }

fn Point.date(self) -> time.Date {
  day(["2025-12-30", "2025-12-31", "2026-01-01", "2026-01-02"][@day])
}

fn Point.mileage(self) -> Int {
  100_000 + 2000 * @km + if @is_one_over { 1 } else { 0 }
}

// The fitting is the sooner and lower of the two, so that the repair makes sense by itself.
fn Drawn.points(self) -> [Point; 2] {
  (low, high) = if @one.mileage() <= @other.mileage() { (@one, @other) } else { (@other, @one) }
  [Point { ..low, day: min(low.day, high.day) }, Point { ..high, day: max(low.day, high.day) }]
}

fn clash(a: Point, b: Point) -> Bool {
  gained = b.mileage() - a.mileage()
  gained * (b.day - a.day) < 0 or gained.abs() > [2000, 4000, 6000, 8000][(b.day - a.day).abs()]
}

test "just the mileages that disagree are marked, each naming a reading that it disagrees with" (
  drawn: [Drawn; 3],
) {
  var form = Example.big_job.form()
  for i, repair in drawn {
    [fitted, failed] = repair.points()
    edit entry = form.entries[i]
    (entry.fitted_on, entry.fitted_km) = (some(fitted.date()), "{fitted.mileage()}")
    (entry.failed_on, entry.failed_km) = (some(failed.date()), "{failed.mileage()}")
    if repair.has_no_part { entry.new_part = "" }
  }

  found = reviewed(form)
  for i, repair in drawn {
    var counts = not repair.has_no_part
    for end, point in repair.points() {
      var marks = List<Text>()
      for j, other in drawn {
        if j == i or repair.has_no_part or other.has_no_part { continue }
        for it in other.points().filter(it => clash(point, it)) {
          reading = "{it.mileage().with_commas()} km on {words.date(it.date())}"
          marks.push("That disagrees with repair {j + 1}, which has {reading}.")
        }
      }

      field = [Field.fitted_km, Field.failed_km][end]
      expect found.entry_gaps[i].first_where(gap => gap.field == field)?.mistake == marks.first()
      if not marks.is_empty() { counts = false }
    }

    expect (found.settlement.figures(i).due() > 0) == counts
  }
}
