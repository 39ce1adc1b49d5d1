// A failed part is paid once, whatever repair date it's claimed under.
import time { Date }
import ./catalog { Kind }
import ./numbers { Number }
import ./ruling { Repair, Ruling }

// A failed part that the sent claim with this number accepted.
pub data PaidPart { number: Number, kind: Kind, fitted_on: Date, repaired_on: Date }

// The same kind of part, and each was fitted before the other's repair date. This is for the
// claims, and is kept apart from `claim_that_paid`, which it judges.
pub spec fn PaidPart.is_same(self, kind: Kind, fitted_on: Date, repaired_on: Date?) -> Bool {
  @kind == kind and repaired_on is some(date) and date > @fitted_on and @repaired_on > fitted_on
}

// A repair names a claim just when that one has its failed part.
pub spec fn names_its_payer(repair: Repair, repaired_on: Date?, paid: [PaidPart]) -> Bool {
  (kind, fitted_on) = (repair.old_part.kind, repair.life.fitted.date)
  match repair.paid_under {
    some(number) => any part in paid {
      part.number == number and part.is_same(kind, fitted_on, repaired_on)
    }
    none => every part in paid { not part.is_same(kind, fitted_on, repaired_on) }
  }
}

// The parts are those of the accepted repairs, and no others.
pub spec fn are_accepted(
  parts: [PaidPart],
  rulings: [Ruling],
  number: Number,
  repaired_on: Date,
) -> Bool {
  (every part in parts { part.number == number and part.repaired_on == repaired_on })
    and (every part in parts {
      any ruling in rulings { is_part_of(part, ruling) }
    })
    and (every ruling in rulings {
      ruling is not :accepted(_) or any part in parts { is_part_of(part, ruling) }
    })
}

spec fn is_part_of(part: PaidPart, ruling: Ruling) -> Bool {
  ruling is :accepted(repair)
    and part.kind == repair.old_part.kind
    and part.fitted_on == repair.life.fitted.date
}

pub fn accepted_parts(rulings: [Ruling], number: Number, repaired_on: Date) -> List<PaidPart> {
  claim are_accepted(result, rulings, number, repaired_on)

  var parts = List<PaidPart>()
  for ruling in rulings {
    :accepted(repair) = ruling else continue
    parts.push(PaidPart {
      number,
      kind: repair.old_part.kind,
      fitted_on: repair.life.fitted.date,
      repaired_on,
    })
  }

  parts
}

// The first sent claim that has this part, given the paid parts of its car. A car has one part of
// each kind, so two that were on it at the same time are the same one.
pub fn claim_that_paid(
  kind: Kind,
  fitted_on: Date,
  repaired_on: Date?,
  paid: [PaidPart],
) -> Number? {
  removed_on = try repaired_on
  paid.first_where(
    part => part.kind == kind and part.fitted_on < removed_on and fitted_on < part.repaired_on
  )?.number
}
