// What still has to be filled in or mended on a claim's form, and the words for each mistake.
import time { Date }
import ./catalog { find_part }
import ./cover { Life, Reading }
import ./form { Entry, Form }
import ./form_terms { is_in_order, makes_sense, names_a_real_car, names_the_visit, readings }
import ./gaps { Gap, check, when }
import ./odometer { is_contradicted, witness_against }
import ./repairs { read_life }
import ./typed { plate_key, read_km, read_minutes }
import ./words

// The fields that belong to no repair, in the order of the form.
pub fn gaps_in_visit(form: Form, today: Date) -> List<Gap> {
  claim result.is_empty() == (names_a_real_car(form) and names_the_visit(form, today))

  plate_gaps(form.plate)
    + car_gaps(form)
    + check(:garage, form.garage.is_blank())
    + check(:repaired_on, form.repaired_on is none, [
      when(is_after(form.repaired_on, today), "That's in the future."),
    ])
}

// A pasted character that can't be seen is marked, though `is_blank` would take it for nothing.
fn plate_gaps(plate: Str) -> List<Gap> {
  claim result.is_empty() == not plate_key(plate).is_empty()
  claim every gap in result { gap.field == :plate }

  has_no_key = plate_key(plate).is_empty()
  check(:plate, has_no_key and plate.trim().is_empty(), [
    when(has_no_key, "That has no letter or digit."),
  ])
}

pub fn car_gaps(form: Form) -> List<Gap> {
  var gaps = check(:model, form.model is none)
  model = form.model
    else return gaps + check(:engine, form.engine is none) + check(:built_on, form.built_on is none)

  is_other_engine = form.engine is some(engine) and not model.engines().has(engine)
  is_other_year =
    form.built_on is some(date) and not (model.first_year <= date.year <= model.last_year)
  gaps += check(:engine, form.engine is none, [
    when(is_other_engine, "This model never had that engine."),
  ])
  gaps + check(:built_on, form.built_on is none, [
    when(is_other_year, "This model was built from {model.first_year} to {model.last_year}."),
  ])
}

// Only the repairs that have no gaps of their own are compared with each other.
pub fn gaps_in_entries(form: Form, today: Date) -> List<List<Gap>> {
  claim result.size == form.entries.size
  claim every i in 0..result.size { result[i].is_empty() == is_in_order(i, form, today) }

  own_gaps = form.entries.map(entry => gaps_in(entry, form, today))
  lives = List.filled_by(own_gaps.size, i => life_to_compare(form.entries[i], own_gaps[i]))
  prove every i, entry in form.entries { (lives[i] is not none) == makes_sense(entry, form, today) }
  prove every i, entry in form.entries {
    if lives[i] is some(life) { readings(entry) == (life.fitted, life.failed) }
  }

  List.filled_by(own_gaps.size, i => own_gaps[i] + odometer_gaps(i, lives))
}

fn life_to_compare(entry: Entry, own_gaps: [Gap]) -> Life? {
  if own_gaps.is_empty() { read_life(entry) } else { none }
}

fn odometer_gaps(index: Size, lives: [Life?]) -> List<Gap> {
  require index < lives.size
  claim result.is_empty()
    == if lives[index] is some(life) {
      not is_contradicted(life.fitted, index, lives)
        and not is_contradicted(life.failed, index, lives)
    } else {
      true
    }

  life = lives[index] else return []
  check(:fitted_km, mistakes: [disagreement(life.fitted, index, lives)])
    + check(:failed_km, mistakes: [disagreement(life.failed, index, lives)])
}

// What's wrong with a reading, if another repair's contradicts it.
fn disagreement(reading: Reading, index: Size, lives: [Life?]) -> Text? {
  claim (result is not none) == is_contradicted(reading, index, lives)

  witness = try witness_against(reading, index, lives)
  (km, date) = (words.km(witness.reading.km), words.date(witness.reading.date))
  "That disagrees with repair {witness.index + 1}, which has {km} on {date}."
}

fn gaps_in(entry: Entry, form: Form, today: Date) -> List<Gap> {
  claim result.is_empty() == makes_sense(entry, form, today)

  part_gaps(entry) + life_gaps(entry, form, today) + time_gaps(entry)
}

fn part_gaps(entry: Entry) -> List<Gap> {
  (old_part, new_part) = (find_part(entry.old_part), find_part(entry.new_part))
  is_other_kind =
    old_part is some(failed) and new_part is some(fitted) and failed.kind != fitted.kind
  unknown = "No such part number."

  check(:old_part, entry.old_part.is_blank(), [when(old_part is none, unknown)])
    + check(:new_part, entry.new_part.is_blank(), [
      when(new_part is none, unknown),
      when(is_other_kind, "That's a different kind of part from the one that failed."),
    ])
}

fn life_gaps(entry: Entry, form: Form, today: Date) -> List<Gap> {
  (fitted_km, failed_km) = (read_km(entry.fitted_km), read_km(entry.failed_km))
  ran_backward = fitted_km is some(from) and failed_km is some(to) and to < from
  unreadable = "Give whole kilometers, such as 84200."

  check(:fitted_on, entry.fitted_on is none, [
    when(is_after(entry.fitted_on, today), "That's in the future."),
    when(is_after(form.built_on, entry.fitted_on), "That's before the car was built."),
  ])
    + check(:fitted_km, entry.fitted_km.is_blank(), [when(fitted_km is none, unreadable)])
    + check(:failed_on, entry.failed_on is none, [
      when(is_after(entry.failed_on, today), "That's in the future."),
      when(is_after(entry.fitted_on, entry.failed_on), "That's before the part was fitted."),
      when(is_after(entry.failed_on, form.repaired_on), "That's after the repair date."),
    ])
    + check(:failed_km, entry.failed_km.is_blank(), [
      when(failed_km is none, unreadable),
      when(ran_backward, "That's less than the mileage at fitting."),
    ])
}

// A blank time is no gap, since it claims the standard time.
fn time_gaps(entry: Entry) -> List<Gap> {
  is_unreadable = not entry.minutes.is_blank() and read_minutes(entry.minutes) is none
  check(:minutes, mistakes: [when(is_unreadable, "Give whole minutes, such as 95.")])
}

fn is_after(date: Date?, other: Date?) -> Bool { date is some(a) and other is some(b) and a > b }
