// What a form means, for the claims in review.stet, form_gaps.stet and repairs.stet. None of this
// runs, and it's kept apart from the code that it judges. Both rely on `find_part`, `plate_key`,
// `read_km` and `read_minutes` to read one field.
import time { Date }
import ./cars { Car }
import ./catalog { Kind, find_part }
import ./cover { Life, Reading }
import ./form { Entry, Form }
import ./ledger { Job }
import ./odometer { disagree }
import ./ruling { Repair }
import ./steps { Step, standard_steps, swap_step }
import ./typed { plate_key, read_km, read_minutes }

// The model was built with that engine, in that year.
pub spec fn names_a_real_car(form: Form) -> Bool {
  form.model is some(model)
    and form.engine is some(engine)
    and form.built_on is some(built_on)
    and model.engines().has(engine)
    and model.first_year <= built_on.year <= model.last_year
}

// The statement needs these, though they aren't needed to work out what's paid.
pub spec fn names_the_visit(form: Form, today: Date) -> Bool {
  not form.garage.is_blank()
    and not plate_key(form.plate).is_empty()
    and form.repaired_on is some(repaired_on)
    and repaired_on <= today
}

pub spec fn makes_sense(entry: Entry, form: Form, today: Date) -> Bool {
  parts_make_sense(entry)
    and dates_make_sense(entry, form, today)
    and mileages_make_sense(entry)
    and time_makes_sense(entry)
}

pub spec fn parts_make_sense(entry: Entry) -> Bool {
  not entry.old_part.is_blank()
    and not entry.new_part.is_blank()
    and find_part(entry.old_part) is some(old_part)
    and find_part(entry.new_part) is some(new_part)
    and old_part.kind == new_part.kind
}

// The car was built, the part was fitted, it failed, and it was replaced. One day can have them
// all.
pub spec fn dates_make_sense(entry: Entry, form: Form, today: Date) -> Bool {
  entry.fitted_on is some(fitted_on)
    and entry.failed_on is some(failed_on)
    and (form.built_on else fitted_on) <= fitted_on <= failed_on <= (form.repaired_on else today)
    and failed_on <= today
}

pub spec fn mileages_make_sense(entry: Entry) -> Bool {
  not entry.fitted_km.is_blank()
    and not entry.failed_km.is_blank()
    and read_km(entry.fitted_km) is some(fitted_km)
    and read_km(entry.failed_km) is some(failed_km)
    and fitted_km <= failed_km
}

pub spec fn time_makes_sense(entry: Entry) -> Bool {
  entry.minutes.is_blank() or read_minutes(entry.minutes) is not none
}

// The repair makes sense by itself, and agrees with the others.
pub spec fn is_in_order(index: Int, form: Form, today: Date) -> Bool {
  makes_sense(form.entries[index], form, today) and not is_disputed(index, form, today)
}

// One of a repair's readings disagrees with one from another repair that's otherwise complete.
pub spec fn is_disputed(index: Int, form: Form, today: Date) -> Bool {
  any i, other in form.entries {
    i != index and makes_sense(other, form, today) and entries_disagree(form.entries[index], other)
  }
}

spec fn entries_disagree(one: Entry, other: Entry) -> Bool {
  (some(a), some(b)) = (readings(one), readings(other)) else return false
  disagree(a.0, b.0) or disagree(a.0, b.1) or disagree(a.1, b.0) or disagree(a.1, b.1)
}

pub spec fn readings(entry: Entry) -> (Reading, Reading)? {
  (
    Reading { date: try entry.fitted_on, km: try read_km(entry.fitted_km) },
    Reading { date: try entry.failed_on, km: try read_km(entry.failed_km) },
  )
}

// Everything about the repair comes from its own field of the form.
pub spec fn is_as_typed(repair: Repair, entry: Entry, form: Form) -> Bool {
  form.engine == repair.car.engine
    and form.built_on == repair.car.built_on
    and is_entry_as_typed(repair, entry)
}

pub spec fn is_entry_as_typed(repair: Repair, entry: Entry) -> Bool {
  find_part(entry.old_part) == repair.old_part
    and find_part(entry.new_part) == repair.new_part
    and is_life_as_typed(repair.life, entry)
    and are_steps_as_typed(repair.job.steps, entry, repair.old_part.kind, repair.car)
    and is_time_as_typed(repair.job, entry)
}

pub spec fn is_life_as_typed(life: Life, entry: Entry) -> Bool {
  entry.fitted_on == life.fitted.date
    and entry.failed_on == life.failed.date
    and read_km(entry.fitted_km) == life.fitted.km
    and read_km(entry.failed_km) == life.failed.km
}

// The steps are the job's standard ones, less any that were unticked. The swap always counts.
pub spec fn are_steps_as_typed(steps: [Step], entry: Entry, kind: Kind, car: Car) -> Bool {
  standard = standard_steps(kind, car.engine.timing)
  every step: Step {
    steps.has(step)
      == (step == swap_step(kind) or (standard.has(step) and not entry.skipped.has(step)))
  }
}

// A blank time books the standard time of the steps that were done.
spec fn is_time_as_typed(job: Job, entry: Entry) -> Bool {
  if entry.minutes.is_blank() {
    job.booked == job.steps.sum(step => step.minutes)
  } else {
    read_minutes(entry.minutes) == job.booked
  }
}
