// Reads a form into repairs that can be ruled on, and lists what still has to be filled in or
// mended.
import time { Date }
import ./cars { Car }
import ./catalog { Kind, find_part }
import ./cover { Life, Reading }
import ./form { Entry, Form }
import ./form_terms {
  is_as_typed, is_entry_as_typed, are_steps_as_typed, parts_make_sense, mileages_make_sense,
  time_makes_sense, is_life_as_typed, makes_sense, names_a_real_car, names_the_visit, is_disputed,
  is_in_order, readings,
}
import ./gaps { Gap, check, when }
import ./ledger { Job }
import ./odometer { is_contradicted, witness_against }
import ./paid_parts { PaidPart, claim_that_paid, names_its_payer }
import ./ruling { Repair }
import ./settlement { Settlement, settle }
import ./steps { Step, standard_minutes, standard_steps, swap_step }
import ./typed { bare, read_km, read_minutes }
import ./words

pub data Review {
  // The id of the claim that this visit already has, if another was sent or was started first.
  earlier_claim: Int?,
  car: Car?,
  gaps: List<Gap>,
  // These are in the order of the form's entries, as the settlement's rulings are.
  entry_gaps: List<List<Gap>>,
  settlement: Settlement,
}

pub fn Review.is_complete(self) -> Bool {
  @earlier_claim is none
    and @gaps.is_empty()
    and not @entry_gaps.is_empty()
    and @entry_gaps.all(gaps => gaps.is_empty())
}

// For a saved claim, `Visits.review` finds the earlier one, and the car's parts that were paid.
pub fn review(form: Form, today: Date, earlier_claim: Int?, paid: [PaidPart] = []) -> Review {
  spec rulings = result.settlement.rulings
  claim rulings.size == form.entries.size and result.entry_gaps.size == form.entries.size
  claim result.car == read_car(form) and result.earlier_claim == earlier_claim

  // The repair that's ruled on is the one that was typed in that place on the form.
  claim every i, entry in form.entries {
    if rulings[i] is :accepted(repair) | :refused(repair, _) { is_as_typed(repair, entry, form) }
  }

  claim every ruling in rulings {
    if ruling is :accepted(repair) | :refused(repair, _) {
      names_its_payer(repair, form.repaired_on, paid)
    }
  }

  // A repair is ruled on just when it's in order, the car makes sense and the visit has no earlier
  // claim. A field is marked just when the repair isn't in order.
  claim every i in 0..form.entries.size {
    (rulings[i] is not :incomplete)
      == (earlier_claim is none and names_a_real_car(form) and is_in_order(i, form, today))
  }

  claim every i in 0..form.entries.size {
    result.entry_gaps[i].is_empty() == is_in_order(i, form, today)
  }

  claim result.gaps.is_empty() == (names_a_real_car(form) and names_the_visit(form, today))

  // Nothing is due on a visit's later claim.
  claim earlier_claim is none or result.settlement.total().paid() == 0

  // Nothing is paid for a repair while another disagrees with it about the odometer.
  claim every i in 0..form.entries.size {
    if is_disputed(i, form, today) { result.settlement.figures(i).paid() == 0 }
  }

  // A statement that isn't marked as a draft has a repair, and leaves none out.
  claim result.is_complete()
    == (names_the_visit(form, today)
      and rulings.size > 0
      and every ruling in rulings { ruling is not :incomplete })

  car = read_car(form)
  entry_gaps = gaps_in_entries(form, today)
  var repairs = List<Repair?>()
  for i, entry in form.entries {
    invariant repairs.size == i
    invariant every done in 0..i {
      if earlier_claim is none {
        is_read_right(repairs[done], done, form, today)
      } else {
        repairs[done] is none
      }
    }

    invariant every found in repairs {
      if found is some(repair) { names_its_payer(repair, form.repaired_on, paid) }
    }

    counts = earlier_claim is none and entry_gaps[i].is_empty()
    repairs.push(if counts { read_repair(entry, car, form.repaired_on, paid) } else { none })
  }

  (gaps, settlement) = (gaps_in_visit(form, today), settle(repairs))

  // If every repair is ruled on, the first one shows that the visit and the car allow that.
  spec all_are_ruled_on = every ruling in settlement.rulings { ruling is not :incomplete }
  prove if all_are_ruled_on and repairs.size > 0 {
    settlement.rulings[0] is not :incomplete and earlier_claim is none and names_a_real_car(form)
  }

  prove if all_are_ruled_on {
    every i in 0..repairs.size {
      settlement.rulings[i] is not :incomplete and entry_gaps[i].is_empty()
    }
  }

  Review { earlier_claim, car, gaps, entry_gaps, settlement }
}

pub fn read_car(form: Form) -> Car? {
  claim (result is not none) == names_a_real_car(form)
  claim if result is some(car) { form.engine == car.engine and form.built_on == car.built_on }

  if not car_gaps(form).is_empty() { return none }
  Car { engine: try form.engine, built_on: try form.built_on }
}

spec fn is_read_right(found: Repair?, index: Int, form: Form, today: Date) -> Bool {
  (found is not none) == (names_a_real_car(form) and is_in_order(index, form, today))
    and if found is some(repair) { is_as_typed(repair, form.entries[index], form) }
}

fn read_repair(entry: Entry, known_car: Car?, repaired_on: Date?, paid: [PaidPart]) -> Repair? {
  proved require parts_make_sense(entry) and mileages_make_sense(entry) and time_makes_sense(entry)
  proved require entry.fitted_on is some(from) and entry.failed_on is some(to) and from <= to
  claim never panics
  claim result?.car == known_car
  claim if result is some(repair) { is_entry_as_typed(repair, entry) }
  claim if result is some(repair) { names_its_payer(repair, repaired_on, paid) }

  car = try known_car
  old_part = try find_part(entry.old_part)
  steps = steps_done(entry, old_part.kind, car)
  booked = if entry.minutes.is_blank() {
    standard_minutes(steps)
  } else {
    try read_minutes(entry.minutes)
  }

  life = try read_life(entry)
  Repair {
    car,
    old_part,
    new_part: try find_part(entry.new_part),
    life,
    job: Job(booked, steps),
    paid_under: claim_that_paid(old_part.kind, life, repaired_on, paid),
  }
}

pub fn read_life(entry: Entry) -> Life? {
  claim every life: Life { (result == life) == is_life_as_typed(life, entry) }

  fitted = Reading { date: try entry.fitted_on, km: try read_km(entry.fitted_km) }
  failed = Reading { date: try entry.failed_on, km: try read_km(entry.failed_km) }
  if failed.date < fitted.date or failed.km < fitted.km { return none }
  Life { fitted, failed }
}

pub fn steps_done(entry: Entry, kind: Kind, car: Car) -> List<Step> {
  claim are_steps_as_typed(result, entry, kind, car) and result.all_distinct(step => step)

  standard_steps(kind, car.engine.timing)
    .filter(step => step == swap_step(kind) or not entry.skipped.has(step))
}

fn is_after(date: Date?, other: Date?) -> Bool { date is some(a) and other is some(b) and a > b }

// A pasted character that can't be seen is marked, though `is_blank` would take it for nothing.
fn plate_gaps(plate: Str) -> List<Gap> {
  has_no_key = bare(plate).is_empty()
  check(:plate, has_no_key and plate.trim().is_empty(), [
    when(has_no_key, "That has no letter or digit."),
  ])
}

fn car_gaps(form: Form) -> List<Gap> {
  var gaps = check(:model, form.model is none)
  model = form.model
    else return gaps + check(:engine, form.engine is none) + check(:built_on, form.built_on is none)

  is_other_engine = form.engine is some(engine) and not model.engines().has(engine)
  is_other_year =
    form.built_on is some(date) and not (model.first_year <= date.year <= model.last_year)
  gaps += check(:engine, form.engine is none, [
    when(is_other_engine, "This model never had that engine."),
  ])
  gaps + check(:built_on, form.built_on is none, [
    when(is_other_year, "This model was built from {model.first_year} to {model.last_year}."),
  ])
}

// The fields that belong to no repair, in the order of the form.
fn gaps_in_visit(form: Form, today: Date) -> List<Gap> {
  claim result.is_empty() == (names_a_real_car(form) and names_the_visit(form, today))

  plate_gaps(form.plate)
    + car_gaps(form)
    + check(:garage, form.garage.is_blank())
    + check(:repaired_on, form.repaired_on is none, [
      when(is_after(form.repaired_on, today), "That's in the future."),
    ])
}

// Only the repairs that have no gaps of their own are compared with each other.
fn gaps_in_entries(form: Form, today: Date) -> List<List<Gap>> {
  claim result.size == form.entries.size
  claim every i in 0..result.size { result[i].is_empty() == is_in_order(i, form, today) }

  own_gaps = form.entries.map(entry => gaps_in(entry, form, today))
  lives = List.filled_by(own_gaps.size, i => life_to_compare(form.entries[i], own_gaps[i]))
  prove every i, entry in form.entries { (lives[i] is not none) == makes_sense(entry, form, today) }
  prove every i, entry in form.entries {
    if lives[i] is some(life) { readings(entry) == (life.fitted, life.failed) }
  }

  List.filled_by(own_gaps.size, i => own_gaps[i] + odometer_gaps(i, lives))
}

fn life_to_compare(entry: Entry, own_gaps: [Gap]) -> Life? {
  if own_gaps.is_empty() { read_life(entry) } else { none }
}

fn odometer_gaps(index: Size, lives: [Life?]) -> List<Gap> {
  require index < lives.size
  claim result.is_empty()
    == if lives[index] is some(life) {
      not is_contradicted(life.fitted, index, lives)
        and not is_contradicted(life.failed, index, lives)
    } else {
      true
    }

  life = lives[index] else return []
  check(:fitted_km, mistakes: [disagreement(life.fitted, index, lives)])
    + check(:failed_km, mistakes: [disagreement(life.failed, index, lives)])
}

// What's wrong with a reading, if another repair's contradicts it.
fn disagreement(reading: Reading, index: Size, lives: [Life?]) -> Text? {
  claim (result is not none) == is_contradicted(reading, index, lives)

  witness = try witness_against(reading, index, lives)
  (km, date) = (words.km(witness.reading.km), words.date(witness.reading.date))
  "That disagrees with repair {witness.index + 1}, which has {km} on {date}."
}

fn gaps_in(entry: Entry, form: Form, today: Date) -> List<Gap> {
  claim result.is_empty() == makes_sense(entry, form, today)

  part_gaps(entry) + life_gaps(entry, form, today) + time_gaps(entry)
}

fn part_gaps(entry: Entry) -> List<Gap> {
  (old_part, new_part) = (find_part(entry.old_part), find_part(entry.new_part))
  is_other_kind =
    old_part is some(failed) and new_part is some(fitted) and failed.kind != fitted.kind
  unknown = "No such part number."

  check(:old_part, entry.old_part.is_blank(), [when(old_part is none, unknown)])
    + check(:new_part, entry.new_part.is_blank(), [
      when(new_part is none, unknown),
      when(is_other_kind, "That's a different kind of part from the one that failed."),
    ])
}

fn life_gaps(entry: Entry, form: Form, today: Date) -> List<Gap> {
  (fitted_km, failed_km) = (read_km(entry.fitted_km), read_km(entry.failed_km))
  ran_backward = fitted_km is some(from) and failed_km is some(to) and to < from
  unreadable = "Give whole kilometers, such as 84200."

  check(:fitted_on, entry.fitted_on is none, [
    when(is_after(entry.fitted_on, today), "That's in the future."),
    when(is_after(form.built_on, entry.fitted_on), "That's before the car was built."),
  ])
    + check(:fitted_km, entry.fitted_km.is_blank(), [when(fitted_km is none, unreadable)])
    + check(:failed_on, entry.failed_on is none, [
      when(is_after(entry.failed_on, today), "That's in the future."),
      when(is_after(entry.fitted_on, entry.failed_on), "That's before the part was fitted."),
      when(is_after(entry.failed_on, form.repaired_on), "That's after the repair date."),
    ])
    + check(:failed_km, entry.failed_km.is_blank(), [
      when(failed_km is none, unreadable),
      when(ran_backward, "That's less than the mileage at fitting."),
    ])
}

// A blank time is no gap, since it claims the standard time.
fn time_gaps(entry: Entry) -> List<Gap> {
  is_unreadable = not entry.minutes.is_blank() and read_minutes(entry.minutes) is none
  check(:minutes, mistakes: [when(is_unreadable, "Give whole minutes, such as 95.")])
}
