// A failed part is paid once, whatever repair date it's claimed under.
import time { Date }
import ./catalog { Kind }
import ./cover { Life }
import ./numbers { Number }
import ./ruling { Repair, Ruling }

// A failed part that the sent claim with this number accepted.
pub data SentPart {
  number: Number,
  kind: Kind,
  fitted_on: Date,
  // Earlier releases didn't save this. `Sent.sent_parts` fills it in.
  failed_on: Date? = none,
  repaired_on: Date,
}

// All that tells one of a car's failed parts from another, whether it's been sent or not.
pub spec data FailedPart { kind: Kind, fitted_on: Date, failed_on: Date?, repaired_on: Date? }

pub spec fn SentPart.failed_part(self) -> FailedPart {
  FailedPart {
    kind: @kind,
    fitted_on: @fitted_on,
    failed_on: @failed_on,
    repaired_on: @repaired_on,
  }
}

pub spec fn failed_part_of(repair: Repair, repaired_on: Date?) -> FailedPart {
  (fitted_on, failed_on) = (repair.life.fitted.date, repair.life.failed.date)
  FailedPart { kind: repair.old_part.kind, fitted_on, failed_on, repaired_on }
}

// The same kind of part, and either each was fitted before the other's repair date, or they were
// fitted on the same day and failed on the same day. This is for the claims, and is kept apart from
// `claim_that_sent`, which it judges.
pub spec fn SentPart.is_same(self, other: FailedPart) -> Bool {
  @kind == other.kind
    and other.repaired_on is some(date)
    and ((date > @fitted_on and @repaired_on > other.fitted_on)
      or (@fitted_on == other.fitted_on
        and @failed_on is not none
        and @failed_on == other.failed_on))
}

// A repair names a claim just when that one has its failed part.
pub spec fn names_its_claim(repair: Repair, repaired_on: Date?, sent: [SentPart]) -> Bool {
  failed = failed_part_of(repair, repaired_on)
  match repair.sent_under {
    some(number) => any part in sent { part.number == number and part.is_same(failed) }
    none => every part in sent { not part.is_same(failed) }
  }
}

// The parts are those of the accepted repairs, and no others.
pub spec fn are_accepted(
  parts: [SentPart],
  rulings: [Ruling],
  number: Number,
  repaired_on: Date,
) -> Bool {
  (every part in parts { part.number == number and part.repaired_on == repaired_on })
    and (every part in parts {
      any ruling in rulings { is_part_of(part, ruling) }
    })
    and (every ruling in rulings {
      ruling is not :accepted(_) or any part in parts { is_part_of(part, ruling) }
    })
}

spec fn is_part_of(part: SentPart, ruling: Ruling) -> Bool {
  ruling is :accepted(repair)
    and part.kind == repair.old_part.kind
    and part.fitted_on == repair.life.fitted.date
    and part.failed_on == repair.life.failed.date
}

pub fn accepted_parts(rulings: [Ruling], number: Number, repaired_on: Date) -> List<SentPart> {
  claim are_accepted(result, rulings, number, repaired_on)

  var parts = List<SentPart>()
  for ruling in rulings {
    :accepted(repair) = ruling else continue
    parts.push(SentPart {
      number,
      kind: repair.old_part.kind,
      fitted_on: repair.life.fitted.date,
      failed_on: repair.life.failed.date,
      repaired_on,
    })
  }

  parts
}

// The first sent claim that has this part, given the sent parts of its car. A car has one part of
// each kind, so two that were on it at the same time are the same one. That can't show for a part
// that came out on the day it went in, which is known by its days of fitting and failure.
pub fn claim_that_sent(kind: Kind, life: Life, repaired_on: Date?, sent: [SentPart]) -> Number? {
  (fitted_on, removed_on) = (life.fitted.date, try repaired_on)
  sent.first_where(part => {
    were_on_together = part.fitted_on < removed_on and fitted_on < part.repaired_on
    has_same_days = part.fitted_on == fitted_on and part.failed_on == life.failed.date
    part.kind == kind and (were_on_together or has_same_days)
  })?.number
}
