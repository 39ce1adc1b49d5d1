// Whether the distributor accepts a repair, and if it doesn't, every reason why.
import ./cars { Car }
import ./catalog { Kind, Part }
import ./cover { Life, cover, is_in_distance, is_in_time }
import ./fit { fits, is_listed }
import ./ledger { Job }
import ./numbers { Number }

// A repair that has been filled in completely, and makes sense.
pub data Repair {
  car: Car,
  old_part: Part,
  new_part: Part,
  life: Life,
  job: Job,
  // The sent claim that has already accepted the failed part.
  sent_under: Number? = none,
} where old_part.kind == new_part.kind

pub type Refusal =
  | too_old
  | too_far
  | old_part_misfit
  | new_part_misfit
  | already_claimed
  | already_sent(Number)

pub type Ruling = incomplete | accepted(Repair) | refused(Repair, List<Refusal>)

pub fn Ruling.repair(self) -> Repair? {
  match self {
    :incomplete => none
    :accepted(repair) | :refused(repair, _) => repair
  }
}

// The terms of the warranty, for a repair taken by itself.
pub spec fn meets_terms(repair: Repair) -> Bool {
  is_in_time(repair.old_part.kind, repair.life)
    and is_in_distance(repair.old_part.kind, repair.life)
    and is_listed(repair.old_part, repair.car)
    and is_listed(repair.new_part, repair.car)
}

fn Ruling.accepts(self, kind: Kind) -> Bool {
  self is :accepted(repair) and repair.old_part.kind == kind
}

// Whether `ruling` is the right one for `entered`, after the earlier rulings on the same visit.
pub spec fn is_right(ruling: Ruling, entered: Repair?, earlier: [Ruling]) -> Bool {
  match ruling {
    :incomplete => entered is none
    :accepted(repair) => entered == repair and is_due(repair, earlier)
    :refused(repair, reasons) => entered == repair
      and not is_due(repair, earlier)
      and are_the_reasons(reasons, repair, earlier)
  }
}

// A refusal gives every reason that applies, and none that doesn't.
spec fn are_the_reasons(reasons: [Refusal], repair: Repair, earlier: [Ruling]) -> Bool {
  kind = repair.old_part.kind
  reasons.has(:too_old) != is_in_time(kind, repair.life)
    and reasons.has(:too_far) != is_in_distance(kind, repair.life)
    and reasons.has(:old_part_misfit) != is_listed(repair.old_part, repair.car)
    and reasons.has(:new_part_misfit) != is_listed(repair.new_part, repair.car)
    and reasons.has(:already_claimed) == was_replaced(kind, earlier)
    and every number: Number {
      reasons.has(:already_sent(number)) == (repair.sent_under == number)
    }
}

// A car has one part of each kind, so a visit can't replace it twice. Nor is a part paid on two
// claims.
spec fn is_due(repair: Repair, earlier: [Ruling]) -> Bool {
  meets_terms(repair)
    and not was_replaced(repair.old_part.kind, earlier)
    and repair.sent_under is none
}

spec fn was_replaced(kind: Kind, earlier: [Ruling]) -> Bool {
  any ruling in earlier { ruling is :accepted(repair) and repair.old_part.kind == kind }
}

pub fn rule_on_all(entered: [Repair?]) -> List<Ruling> {
  claim result.size == entered.size
  claim every i in 0..result.size { is_right(result[i], entered[i], result[..i]) }

  var rulings = List<Ruling>()
  for one in entered { rulings.push(rule_on(one, rulings)) }
  rulings
}

fn rule_on(entered: Repair?, earlier: [Ruling]) -> Ruling {
  claim is_right(result, entered, earlier)

  repair = entered else return :incomplete
  kind = repair.old_part.kind
  warranty = cover(kind, repair.life)
  var reasons = List<Refusal>()
  if warranty is :too_old | :too_old_and_far { reasons.push(:too_old) }
  if warranty is :too_far | :too_old_and_far { reasons.push(:too_far) }
  if not fits(repair.old_part, repair.car) { reasons.push(:old_part_misfit) }
  if not fits(repair.new_part, repair.car) { reasons.push(:new_part_misfit) }
  if earlier.any(other => other.accepts(kind)) { reasons.push(:already_claimed) }
  if repair.sent_under is some(number) { reasons.push(:already_sent(number)) }
  if reasons.is_empty() { :accepted(repair) } else { :refused(repair, reasons) }
}
