// Reads what's typed about one repair, so that it can be ruled on.
import time { Date }
import ./cars { Car }
import ./catalog { Kind, find_part }
import ./cover { Life, Reading }
import ./form { Entry }
import ./form_terms {
  are_steps_as_typed, is_entry_as_typed, is_life_as_typed, mileages_make_sense, parts_make_sense,
  time_makes_sense,
}
import ./ledger { Job }
import ./sent_parts { SentPart, claim_that_sent, names_its_claim }
import ./ruling { Repair }
import ./steps { Step, standard_minutes, standard_steps, swap_step }
import ./typed { read_km, read_minutes }

pub fn read_repair(entry: Entry, known_car: Car?, repaired_on: Date?, sent: [SentPart]) -> Repair? {
  proved require parts_make_sense(entry) and mileages_make_sense(entry) and time_makes_sense(entry)
  proved require entry.fitted_on is some(from) and entry.failed_on is some(to) and from <= to
  claim never panics
  claim result?.car == known_car
  claim if result is some(repair) { is_entry_as_typed(repair, entry) }
  claim if result is some(repair) { names_its_claim(repair, repaired_on, sent) }

  car = try known_car
  old_part = try find_part(entry.old_part)
  steps = steps_done(entry, old_part.kind, car)
  booked = if entry.minutes.is_blank() {
    standard_minutes(steps)
  } else {
    try read_minutes(entry.minutes)
  }

  life = try read_life(entry)
  Repair {
    car,
    old_part,
    new_part: try find_part(entry.new_part),
    life,
    job: Job(booked, steps),
    sent_under: claim_that_sent(old_part.kind, life, repaired_on, sent),
  }
}

pub fn read_life(entry: Entry) -> Life? {
  claim every life: Life { (result == life) == is_life_as_typed(life, entry) }

  fitted = Reading { date: try entry.fitted_on, km: try read_km(entry.fitted_km) }
  failed = Reading { date: try entry.failed_on, km: try read_km(entry.failed_km) }
  if failed.date < fitted.date or failed.km < fitted.km { return none }
  Life { fitted, failed }
}

pub fn steps_done(entry: Entry, kind: Kind, car: Car) -> List<Step> {
  claim are_steps_as_typed(result, entry, kind, car) and result.all_distinct(step => step)

  standard_steps(kind, car.engine.timing)
    .filter(step => step == swap_step(kind) or not entry.skipped.has(step))
}
