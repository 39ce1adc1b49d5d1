// Puts each reduction into words.
import time
import ./cars { Car }
import ./catalog { Euros, Kind, Part }
import ./cover { Life, last_day, last_km }
import ./fit { lineage, listing }
import ./ledger { paid_to }
import ./ruling { Refusal, Repair }
import ./settlement {
  Settlement, labor_cost, cents_for, time_booked, time_refused, time_over_standard,
  cents_asked_for_part, cents_due_for_part,
}
import ./steps { standard_minutes }
import ./words

pub table Cause | label: Str {
  refused       | "Refused"
  over_standard | "Over the standard time"
  shared        | "Labor claimed twice"
}

pub data Reduction { part: Text, cause: Cause, minutes: Int, amount: Euros, reasons: List<Text> }

// Every reduction on a visit, in the order of its repairs.
pub fn reductions(visit: Settlement) -> List<Reduction> {
  // Every cent and every minute that isn't paid is in a reduction, and each of those has a reason.
  claim if visit.total() returns total {
    result.sum(cut => cut.amount.units) == total.asked().units - total.due().units
      and result.sum(cut => cut.minutes) == total.booked - total.allowed
  }

  claim every cut in result { cut.amount > 0 and cut.reasons.size > 0 }

  var found = List<Reduction>()
  for index in 0..visit.rulings.size {
    invariant found.sum(cut => cut.minutes)
      == visit.rulings[..index].sum(time_booked) - visit.ledger.accounts[..index].sum(paid_to)
    invariant found.sum(cut => cut.amount.units)
      == visit.rulings[..index].sum(cents_asked_for_part)
        - visit.rulings[..index].sum(cents_due_for_part)
        + cents_for(found.sum(cut => cut.minutes))

    found.append(reductions_of(visit, index))
  }

  found
}

fn reductions_of(visit: Settlement, index: Size) -> List<Reduction> {
  proved require index < visit.rulings.size
  spec ruling = visit.rulings[index]
  spec minutes = time_booked(ruling) - paid_to(visit.ledger.accounts[index])
  claim result.sum(cut => cut.minutes) == minutes
  claim result.sum(cut => cut.amount.units)
    == cents_asked_for_part(ruling) - cents_due_for_part(ruling) + cents_for(minutes)
  claim every cut in result { cut.amount > 0 and cut.reasons.size > 0 }
  claim every cut in result {
    cut.minutes == match cut.cause {
      :refused => time_refused(ruling)
      :over_standard => time_over_standard(ruling)
      :shared => minutes - time_refused(ruling) - time_over_standard(ruling)
    }
  }

  figures = visit.figures(index)
  match visit.rulings[index] {
    :incomplete => []
    :refused(repair, refusals) => [
      Reduction {
        part: repair.old_part.kind.label,
        cause: :refused,
        minutes: figures.refused,
        amount: figures.asked(),
        reasons: refusals.map(refusal => why_refused(repair, refusal)),
      },
    ]
    :accepted(repair) => {
      over = labor_cut(repair, :over_standard, figures.over_standard, why_over(repair))
      over + labor_cut(repair, :shared, figures.shared, why_shared(visit, index))
    }
  }
}

fn labor_cut(repair: Repair, cause: Cause, minutes: Int, reason: Text) -> List<Reduction> {
  if minutes == 0 { return [] }
  [
    Reduction {
      part: repair.old_part.kind.label,
      cause,
      minutes,
      amount: labor_cost(minutes),
      reasons: [reason],
    },
  ]
}

fn why_over(repair: Repair) -> Text {
  standard = standard_minutes(repair.job.steps)
  "{repair.job.booked} min were booked, and the standard for the steps done is {standard} min."
}

fn why_shared(visit: Settlement, index: Size) -> Text {
  account = visit.ledger.accounts[index]
  shared = account.job.steps.filter(step => visit.paid_to_others(index, step) > 0)
  var payees = List<Text>()
  for other, ruling in visit.rulings {
    :accepted(repair) = ruling else continue
    if other != index and shared.any(step => visit.ledger.accounts[other].paid_for(step) > 0) {
      payees.push("the {repair.old_part.kind.label.lower_ascii()}")
    }
  }

  listed =
    shared.map(step => "{step.label.lower_ascii()} ({visit.paid_to_others(index, step)} min)")
  "Already paid with {payees.join(" and ")}: {listed.join(", ")}. That leaves {account.total()} min."
}

pub fn why_refused(repair: Repair, refusal: Refusal) -> Text {
  (old_part, new_part) = (repair.old_part, repair.new_part)
  match refusal {
    :too_old => why_too_old(old_part.kind, repair.life)
    :too_far => why_too_far(old_part.kind, repair.life)
    :old_part_misfit =>
      "{old_part.number} was never right for this car. {why_misfit(old_part, repair.car)}"
    :new_part_misfit => {
      is_successor = lineage(old_part)[1..].has(new_part)
      though = if is_successor { ", though it succeeds {old_part.number}" } else { "" }
      "{new_part.number} doesn't fit this car{though}. {why_misfit(new_part, repair.car)}"
    }
    :already_claimed =>
      "Another repair on this visit already replaces the {old_part.kind.label.lower_ascii()}."
    :already_sent(number) => "This {old_part.kind.label.lower_ascii()} is already on claim {number.label()}, and a failed part is paid once."
  }
}

fn why_too_old(kind: Kind, life: Life) -> Text {
  last = last_day(kind, life.fitted.date)
  late = time.days_between(last, life.failed.date).with_noun("day", "days")
  "The {kind.months}-month cover ended on {words.date(last)}, {late} before the part failed."
}

fn why_too_far(kind: Kind, life: Life) -> Text {
  last = last_km(kind, life.fitted.km)
  "The {words.km(kind.km)} cover ended at {words.km(last)}, {words.km(life.failed.km - last)} before the part failed."
}

fn why_misfit(part: Part, car: Car) -> Text {
  line = listing(part, car.engine) else return "It isn't listed for the {car.engine.code} engine."
  span = "{words.month(line.first)} to {words.month(line.last)}"
  "It's listed for {car.engine.code} cars built {span}, and this one is from {words.month(car.built_on.year_month())}."
}
