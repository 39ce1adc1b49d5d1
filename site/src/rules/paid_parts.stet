// A failed part is paid once, whatever repair date it's claimed under.
import time { Date }
import ./catalog { Kind }
import ./cover { Life }
import ./form { Entry }
import ./numbers { Number }
import ./ruling { Repair, Ruling }
import ./statement { Paragraph }

// A failed part that the sent claim with this number accepted.
pub data PaidPart {
  number: Number,
  kind: Kind,
  fitted_on: Date,
  // Earlier releases didn't save this, so read a sent claim's parts with `Filed.paid_parts`.
  failed_on: Date? = none,
  repaired_on: Date,
}

// The same kind of part, and either each was fitted before the other's repair date, or they were
// fitted on the same day and failed on the same day. This is for the claims, and is kept apart from
// `claim_that_paid`, which it judges.
pub spec fn PaidPart.is_same(
  self,
  kind: Kind,
  fitted_on: Date,
  failed_on: Date?,
  repaired_on: Date?,
) -> Bool {
  @kind == kind
    and repaired_on is some(date)
    and ((date > @fitted_on and @repaired_on > fitted_on)
      or (@fitted_on == fitted_on and failed_on is not none and @failed_on == failed_on))
}

// A repair names a claim just when that one has its failed part.
pub spec fn names_its_payer(repair: Repair, repaired_on: Date?, paid: [PaidPart]) -> Bool {
  (kind, fitted_on, failed_on) =
    (repair.old_part.kind, repair.life.fitted.date, repair.life.failed.date)
  match repair.paid_under {
    some(number) => any part in paid {
      part.number == number and part.is_same(kind, fitted_on, failed_on, repaired_on)
    }
    none => every part in paid { not part.is_same(kind, fitted_on, failed_on, repaired_on) }
  }
}

// The parts are those of the accepted repairs, and no others.
pub spec fn are_accepted(
  parts: [PaidPart],
  rulings: [Ruling],
  number: Number,
  repaired_on: Date,
) -> Bool {
  (every part in parts { part.number == number and part.repaired_on == repaired_on })
    and (every part in parts {
      any ruling in rulings { is_part_of(part, ruling) }
    })
    and (every ruling in rulings {
      ruling is not :accepted(_) or any part in parts { is_part_of(part, ruling) }
    })
}

spec fn is_part_of(part: PaidPart, ruling: Ruling) -> Bool {
  ruling is :accepted(repair)
    and part.kind == repair.old_part.kind
    and part.fitted_on == repair.life.fitted.date
    and part.failed_on == repair.life.failed.date
}

pub fn accepted_parts(rulings: [Ruling], number: Number, repaired_on: Date) -> List<PaidPart> {
  claim are_accepted(result, rulings, number, repaired_on)

  var parts = List<PaidPart>()
  for ruling in rulings {
    :accepted(repair) = ruling else continue
    parts.push(PaidPart {
      number,
      kind: repair.old_part.kind,
      fitted_on: repair.life.fitted.date,
      failed_on: repair.life.failed.date,
      repaired_on,
    })
  }

  parts
}

// Finds the days of failure that an earlier release didn't save. The parts are in the order of the
// accepted repairs, and the saved statement says which those were, whatever the catalog says today.
pub fn with_failure_days(
  parts: [PaidPart],
  repairs: [Paragraph],
  entries: [Entry],
) -> List<PaidPart> {
  claim result.size == parts.size
  claim every i, part in parts {
    result[i] == PaidPart { ..part, failed_on: part.failed_on else result[i].failed_on }
  }

  var accepted = List<Entry>()
  for index, entry in entries {
    if repairs.get(index) is some(repair) and repair.heading.ends_with(": accepted") {
      accepted.push(entry)
    }
  }

  List.filled_by(parts.size, i => PaidPart {
    ..parts[i],
    failed_on: parts[i].failed_on else accepted.get(i)?.failed_on,
  })
}

// The first sent claim that has this part, given the paid parts of its car. A car has one part of
// each kind, so two that were on it at the same time are the same one. That can't show for a part
// that came out on the day it went in, which is known by its days of fitting and failure.
pub fn claim_that_paid(kind: Kind, life: Life, repaired_on: Date?, paid: [PaidPart]) -> Number? {
  (fitted_on, removed_on) = (life.fitted.date, try repaired_on)
  paid.first_where(part => {
    were_on_together = part.fitted_on < removed_on and fitted_on < part.repaired_on
    has_same_days = part.fitted_on == fitted_on and part.failed_on == life.failed.date
    part.kind == kind and (were_on_together or has_same_days)
  })?.number
}
