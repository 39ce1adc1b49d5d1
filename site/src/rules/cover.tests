import ./helpers { day }

fn life(fitted_on: Str, failed_on: Str, km: Int) -> Life {
  Life {
    fitted: Reading { date: day(fitted_on), km: 100_000 },
    failed: Reading { date: day(failed_on), km: 100_000 + km },
  }
}

test "the last day and the last kilometer are covered, and the next of either isn't" {
  expect cover(:water_pump, life("2024-03-10", "2026-03-10", 60_000)) == :covered
  expect cover(:water_pump, life("2024-03-10", "2026-03-11", 5)) == :too_old
  expect cover(:water_pump, life("2024-03-10", "2024-04-01", 60_001)) == :too_far
  expect cover(:water_pump, life("2024-03-10", "2026-03-11", 60_001)) == :too_old_and_far
}

test "a part that fails as it's fitted is covered" {
  expect cover(each(Kind.all), life("2024-03-10", "2024-03-10", 0)) == :covered
}

test "each kind of part has its own limits" {
  long = life("2023-03-10", "2026-01-10", 85_000)
  expect cover(:timing_belt, long) == :covered
  expect cover(:water_pump, long) == :too_old_and_far
}

test "a warranty that starts on a leap day ends on the last day of February" {
  expect last_day(:water_pump, day("2024-02-29")) == day("2026-02-28")
  expect cover(:water_pump, life("2024-02-29", "2026-03-01", 5)) == :too_old
}

test "a warranty can outlast the calendar" {
  expect cover(:water_pump, life("9999-01-01", "9999-12-31", 5)) == :covered
}
