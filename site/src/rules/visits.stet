// Compares the saved claims, so that only the first for each visit is paid, and no part that a sent
// claim has.
import time { Date }
import ./drawer { Filed }
import ./examples { is_unchanged_example }
import ./sent_parts { SentPart, failed_part_of }
import ./review { Review, review }
import ./ruling { Repair }
import ./typed { plate_key }

data Visit { plate: Text, repaired_on: Date }

// This is none for a claim that isn't compared with any other.
fn visit_of(filed: Filed) -> Visit? {
  plate = plate_key(filed.form.plate)
  if plate.is_empty() or (filed.sent is none and is_unchanged_example(filed.form)) { return none }
  Visit { plate, repaired_on: try filed.form.repaired_on }
}

// The lower rank comes first. That's a sent claim, or else the one that was started first, since
// ids are given out in order.
type Rank = (Bool, Int)

fn rank_of(filed: Filed) -> Rank { (filed.sent is none, filed.id) }

// The sent parts are by registration.
pub type Visits { first_claims: Map<Visit, Rank>, sent_parts: Map<Text, List<SentPart>> }

pub fn Visits.new(files: [Filed]) -> Visits {
  claim are_the_first(result.first_claims, files) and are_the_sent(result.sent_parts, files)

  var first_claims = Map<Visit, Rank>()
  for done, filed in files {
    invariant are_the_first(first_claims, files[..done])

    visit = visit_of(filed) else continue
    if first_claims.get(visit) is some(first) and first <= rank_of(filed) { continue }
    first_claims[visit] = rank_of(filed)
  }

  Visits { first_claims, sent_parts: sent_parts_in(files) }
}

fn sent_parts_in(files: [Filed]) -> Map<Text, List<SentPart>> {
  claim are_the_sent(result, files)

  var found = Map<Text, List<SentPart>>()
  for done, filed in files {
    invariant are_the_sent(found, files[..done])

    if filed.sent is none { continue }
    visit = visit_of(filed) else continue
    found.get_or_insert(visit.plate, []).extend(filed.sent_parts())
  }

  found
}

spec fn are_the_sent(sent_parts: Map<Text, List<SentPart>>, files: [Filed]) -> Bool {
  (every filed in files {
    if filed.sent is not none and visit_of(filed) is some(visit) {
      sent_parts.get(visit.plate) is some(parts)
        and every part in filed.sent_parts() { parts.has(part) }
    }
  })
    and (every plate, parts in sent_parts {
      every part in parts {
        any filed in files {
          filed.sent_parts().has(part) and visit_of(filed)?.plate == plate
        }
      }
    })
}

spec fn are_the_first(first_claims: Map<Visit, Rank>, files: [Filed]) -> Bool {
  (every filed in files {
    if visit_of(filed) is some(visit) {
      first_claims.get(visit) is some(rank) and rank <= rank_of(filed)
    }
  })
    and (every visit, rank in first_claims {
      any filed in files { rank_of(filed) == rank and visit_of(filed) == visit }
    })
}

fn Visits.earlier_claim(self, filed: Filed) -> Int? {
  first = try @first_claims.get(try visit_of(filed))
  if first < rank_of(filed) { first.1 } else { none }
}

fn Visits.sent_for_car(self, filed: Filed) -> List<SentPart> {
  visit = visit_of(filed) else return []
  @sent_parts.get(visit.plate) else []
}

// This is for an unsent claim. A sent one has its statement, and isn't reviewed again.
pub fn Visits.review(self, filed: Filed, today: Date) -> Review {
  review(filed.form, today, @earlier_claim(filed), sent: @sent_for_car(filed))
}

pub spec fn share_a_visit(one: Filed, other: Filed) -> Bool {
  share_a_car(one, other) and one.form.repaired_on == other.form.repaired_on
}

// Whether two claims are for the same car, both have a repair date, and neither is an unchanged
// example.
pub spec fn share_a_car(one: Filed, other: Filed) -> Bool {
  one.form.repaired_on is not none
    and other.form.repaired_on is not none
    and not plate_key(one.form.plate).is_empty()
    and plate_key(one.form.plate) == plate_key(other.form.plate)
    and (one.sent is not none or not is_unchanged_example(one.form))
    and (other.sent is not none or not is_unchanged_example(other.form))
}

// A sent claim comes before an unsent one, even one that was started earlier.
spec fn comes_before(one: Filed, other: Filed) -> Bool {
  if (one.sent is none) == (other.sent is none) { one.id < other.id } else { other.sent is none }
}

spec fn is_first(filed: Filed, files: [Filed]) -> Bool {
  every other in files {
    not comes_before(other, filed) or not share_a_visit(other, filed)
  }
}

// Of the saved claims for one visit, at most one has an amount due.
pub proof fn a_visit_is_paid_once(files: [Filed], one: Filed, other: Filed, today: Date) {
  require files.has(one) and files.has(other) and one.id != other.id
  require share_a_visit(one, other)
  claim Visits(files).review(one, today).settlement.total().due() == 0
    or Visits(files).review(other, today).settlement.total().due() == 0
}

// A later claim is a draft, and names the one that comes first.
pub proof fn a_later_claim_is_a_draft(files: [Filed], sooner: Filed, later: Filed, today: Date) {
  require files.has(sooner) and comes_before(sooner, later) and share_a_visit(sooner, later)

  spec found = Visits(files).review(later, today)
  claim not found.is_complete() and found.settlement.total().due() == 0
  claim if is_first(sooner, files) { found.earlier_claim == sooner.id }
}

// Any other claim stands. If no claim for its car has been sent, it's reviewed just as it would be
// if nothing else were saved.
pub proof fn the_first_claim_stands(files: [Filed], first: Filed, today: Date) {
  require is_first(first, files)

  spec found = Visits(files).review(first, today)
  claim found.earlier_claim is none
  claim if every other in files { other.sent is none or not share_a_car(other, first) } {
    identical(found, review(first.form, today, none))
  }

  prove every _part in Visits(files).sent_for_car(first) {
    any other in files { other.sent is not none and share_a_car(other, first) }
  }
}

// Whether `other` is a sent claim for the same car, which accepted this repair's failed part.
pub spec fn has_sent(other: Filed, repair: Repair, filed: Filed) -> Bool {
  share_a_car(other, filed) and any part in other.sent_parts() {
    part.is_same(failed_part_of(repair, filed.form.repaired_on))
  }
}

// A repair is marked as already sent, and so refused, just when a sent claim has its failed part.
pub proof fn a_part_is_paid_once(files: [Filed], filed: Filed, today: Date) {
  claim every ruling in Visits(files).review(filed, today).settlement.rulings {
    if ruling is :accepted(repair) | :refused(repair, _) {
      (repair.sent_under is not none) == any other in files { has_sent(other, repair, filed) }
    }
  }

  // The review is given just the parts of this car's sent claims.
  spec sent = Visits(files).sent_for_car(filed)
  prove every part in sent {
    any other in files { share_a_car(other, filed) and other.sent_parts().has(part) }
  }

  prove every other in files {
    if share_a_car(other, filed) {
      every part in other.sent_parts() { sent.has(part) }
    }
  }
}
