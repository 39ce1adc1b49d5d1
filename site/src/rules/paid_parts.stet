// A failed part is paid once, whatever repair date it's claimed under.
import time { Date }
import ./catalog { Kind }
import ./numbers { Number }
import ./ruling { Ruling }

// A failed part that the sent claim with this number accepted.
pub data PaidPart { number: Number, kind: Kind, fitted_on: Date, repaired_on: Date }

pub fn accepted_parts(rulings: [Ruling], number: Number, repaired_on: Date) -> List<PaidPart> {
  var parts = List<PaidPart>()
  for ruling in rulings {
    :accepted(repair) = ruling else continue
    parts.push(PaidPart {
      number,
      kind: repair.old_part.kind,
      fitted_on: repair.life.fitted.date,
      repaired_on,
    })
  }

  parts
}

// The first sent claim that has this part, given the paid parts of its car. A car has one part of
// each kind, so two that were on it at the same time are the same one.
pub fn claim_that_paid(
  kind: Kind,
  fitted_on: Date,
  repaired_on: Date?,
  paid: [PaidPart],
) -> Number? {
  removed_on = try repaired_on
  paid.first_where(
    part => part.kind == kind and part.fitted_on < removed_on and fitted_on < part.repaired_on
  )?.number
}
