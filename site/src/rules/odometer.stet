// A car has one odometer, so the readings from a claim's repairs have to agree with each other.
import time
import ./cover { Life, Reading }

const max_km_a_day = 2000

// The later day has the lower mileage, or they differ by more than 2,000 km for each day, counting
// both days. This is for the claims, and is kept apart from `agree`, which it judges.
pub spec fn disagree(a: Reading, b: Reading) -> Bool {
  days = (a.date.day_number() - b.date.day_number()).abs() + 1
  (a.date > b.date and a.km < b.km)
    or (b.date > a.date and b.km < a.km)
    or (a.km - b.km).abs() > 2000 * days
}

pub spec fn is_contradicted(reading: Reading, own: Size, lives: [Life?]) -> Bool {
  any index, compared in lives {
    index != own
      and compared is some(life)
      and (disagree(reading, life.fitted) or disagree(reading, life.failed))
  }
}

// A reading from the repair in this place on the claim.
pub data Witness { index: Size, reading: Reading }

// The first reading from a repair other than `own` that `reading` disagrees with. A repair that
// isn't compared has none in `lives`.
pub fn witness_against(reading: Reading, own: Size, lives: [Life?]) -> Witness? {
  claim (result is not none) == is_contradicted(reading, own, lives)

  for index, compared in lives {
    life = compared else continue
    if index == own { continue }
    if not agree(reading, life.fitted) { return Witness { index, reading: life.fitted } }
    if not agree(reading, life.failed) { return Witness { index, reading: life.failed } }
  }

  none
}

fn agree(one: Reading, other: Reading) -> Bool {
  claim result == not disagree(one, other)

  (sooner, later) = if (one.date, one.km) <= (other.date, other.km) {
    (one, other)
  } else {
    (other, one)
  }

  days = time.days_between(sooner.date, later.date) + 1
  0 <= later.km - sooner.km <= max_km_a_day * days
}
