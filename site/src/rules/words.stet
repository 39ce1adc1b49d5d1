// How amounts and dates are written. They don't follow the browser's language, so that a claim
// reads the same at the garage and at the distributor.
import time { Date, YearMonth }
import ./catalog { Euros }

pub fn euros(amount: Euros) -> Text {
  require amount >= 0

  "€{(amount.units / 100).with_commas()}.{(amount.units % 100).zero_pad(2)}"
}

pub fn km(distance: Int) -> Text { "{distance.with_commas()} km" }

pub fn hours(minutes: Int) -> Text {
  if minutes < 60 { return "{minutes} min" }
  if minutes % 60 == 0 { "{minutes / 60} h" } else { "{minutes / 60} h {minutes % 60} min" }
}

pub fn month(of: YearMonth) -> Text { "{time.month_names[of.month - 1].first_bytes(3)} {of.year}" }

pub fn date(day: Date) -> Text { "{day.day} {month(day.year_month())}" }

expect euros(1204.05) == "€1,204.05"
expect [hours(0), hours(59), hours(120), hours(230)] == ["0 min", "59 min", "2 h", "3 h 50 min"]
expect date(Date { year: 2026, month: 12, day: 3 }) == "3 Dec 2026"
