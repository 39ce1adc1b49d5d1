// A car has one odometer, so the readings from a claim's repairs have to agree with each other.
import time
import ./cover { Life, Reading }

const max_km_a_day = 2000

// A reading from the repair in this place on the claim.
pub data Witness { index: Size, reading: Reading }

// The first reading from a repair other than `own` that `reading` disagrees with. A repair that
// isn't compared has none in `lives`.
pub fn witness_against(reading: Reading, own: Size, lives: [Life?]) -> Witness? {
  for index, compared in lives {
    life = compared else continue
    if index == own { continue }
    if not agree(reading, life.fitted) { return Witness { index, reading: life.fitted } }
    if not agree(reading, life.failed) { return Witness { index, reading: life.failed } }
  }

  none
}

fn agree(one: Reading, other: Reading) -> Bool {
  (sooner, later) = if (one.date, one.km) <= (other.date, other.km) {
    (one, other)
  } else {
    (other, one)
  }

  days = time.days_between(sooner.date, later.date) + 1
  0 <= later.km - sooner.km <= max_km_a_day * days
}
