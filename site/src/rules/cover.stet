// A part's warranty ends at its time limit or its distance limit, whichever comes first.
import time { Date }
import ./catalog { Kind }

// An odometer has seven digits at most.
pub type Km = Int where 0 <= it <= 9_999_999

pub data Reading { date: Date, km: Km }

// A part's time on the car, from its fitting to its failure.
pub data Life { fitted: Reading, failed: Reading }
  where fitted.date <= failed.date and fitted.km <= failed.km

pub fn Life.km(self) -> Int { @failed.km - @fitted.km }

pub type Cover = covered | too_old | too_far | too_old_and_far

// The last day of the warranty has the same number as the day of the fitting. If its month is too
// short for that, it's the last day of the month. That's how German law counts (§ 188 BGB).
pub fn last_day(kind: Kind, fitted_on: Date) -> Date {
  fitted_on.plus_months(kind.months) else Date { year: 9999, month: 12, day: 31 }
}

pub fn last_km(kind: Kind, fitted_at: Km) -> Int { fitted_at + kind.km }

// The two limits again, stated without the calendar's arithmetic or the functions above.
pub spec fn is_in_time(kind: Kind, life: Life) -> Bool {
  (from, to) = (life.fitted.date, life.failed.date)
  months = (to.year - from.year) * 12 + to.month - from.month
  months < kind.months or (months == kind.months and to.day <= from.day)
}

pub spec fn is_in_distance(kind: Kind, life: Life) -> Bool {
  life.failed.km - life.fitted.km <= kind.km
}

pub fn cover(kind: Kind, life: Life) -> Cover {
  claim (result is :covered | :too_far) == is_in_time(kind, life)
  claim (result is :covered | :too_old) == is_in_distance(kind, life)

  is_too_old = life.failed.date > last_day(kind, life.fitted.date)
  is_too_far = life.failed.km > last_km(kind, life.fitted.km)
  match (is_too_old, is_too_far) {
    (false, false) => :covered
    (true, false) => :too_old
    (false, true) => :too_far
    (true, true) => :too_old_and_far
  }
}

// A garage is never turned down for a part that failed sooner than one that would be covered.
pub proof fn an_earlier_failure_is_covered_too(kind: Kind, later: Life, sooner: Life) {
  require sooner.fitted == later.fitted
  require sooner.failed.date <= later.failed.date and sooner.failed.km <= later.failed.km
  claim if cover(kind, later) == :covered { cover(kind, sooner) == :covered }
}
