// A visit has one claim. This compares the saved claims, so that only the first for each is paid.
import time { Date }
import unicode
import ./drawer { Filed }
import ./examples { is_unchanged_example }
import ./form { Form }
import ./review { Review, review }

data Visit { plate: Text, repaired_on: Date }

// A registration without its case, spaces and hyphens. One that's pasted may have unusual ones.
fn bare(plate: Str) -> Text {
  var kept = ""
  for char in unicode.name_key(plate).chars {
    is_hyphen = char is '-' | '\u{ad}' | '\u{2010}'..='\u{2015}' | '\u{2212}'
    if not char.is_space() and not is_hyphen { kept.push_char(char) }
  }

  kept
}

// This is none for a claim that isn't compared with any other.
fn visit_of(form: Form) -> Visit? {
  plate = bare(form.plate)
  if plate.is_empty() or is_unchanged_example(form) { return none }
  Visit { plate, repaired_on: try form.repaired_on }
}

// The id of the claim that was started first, for each visit. Ids are given out in order.
pub type Visits { first_claims: Map<Visit, Int> }

pub fn Visits.new(files: [Filed]) -> Visits {
  claim are_the_first(result.first_claims, files)

  var first_claims = Map<Visit, Int>()
  for done, filed in files {
    invariant are_the_first(first_claims, files[..done])

    visit = visit_of(filed.form) else continue
    first_claims[visit] = min(filed.id, first_claims.get(visit) else filed.id)
  }

  Visits { first_claims }
}

spec fn are_the_first(first_claims: Map<Visit, Int>, files: [Filed]) -> Bool {
  (every filed in files {
    if visit_of(filed.form) is some(visit) {
      first_claims.get(visit) is some(id) and id <= filed.id
    }
  })
    and (every visit, id in first_claims {
      any filed in files { filed.id == id and visit_of(filed.form) == visit }
    })
}

fn Visits.earlier_claim(self, filed: Filed) -> Int? {
  first = try @first_claims.get(try visit_of(filed.form))
  if first < filed.id { first } else { none }
}

pub fn Visits.review(self, filed: Filed, today: Date) -> Review {
  review(filed.form, today, @earlier_claim(filed))
}

// Whether two claims are for the same visit, and neither is an unchanged example.
spec fn share_a_visit(one: Form, other: Form) -> Bool {
  one.repaired_on is not none
    and one.repaired_on == other.repaired_on
    and not bare(one.plate).is_empty()
    and bare(one.plate) == bare(other.plate)
    and not is_unchanged_example(one)
    and not is_unchanged_example(other)
}

spec fn is_first(filed: Filed, files: [Filed]) -> Bool {
  every other in files {
    other.id >= filed.id or not share_a_visit(other.form, filed.form)
  }
}

// Of the saved claims for one visit, at most one has an amount due.
pub proof fn a_visit_is_paid_once(files: [Filed], one: Filed, other: Filed, today: Date) {
  require files.has(one) and files.has(other) and one.id != other.id
  require share_a_visit(one.form, other.form)
  claim Visits(files).review(one, today).settlement.total().paid() == 0
    or Visits(files).review(other, today).settlement.total().paid() == 0
}

// A later claim is a draft, and names the one that was started first.
pub proof fn a_later_claim_is_a_draft(files: [Filed], sooner: Filed, later: Filed, today: Date) {
  require files.has(sooner) and sooner.id < later.id and share_a_visit(sooner.form, later.form)

  spec found = Visits(files).review(later, today)
  claim not found.is_complete() and found.settlement.total().paid() == 0
  claim if is_first(sooner, files) { found.earlier_claim == sooner.id }
}

// Any other claim is reviewed just as it would be if nothing else were saved.
pub proof fn the_first_claim_stands(files: [Filed], first: Filed, today: Date) {
  require is_first(first, files)
  claim identical(Visits(files).review(first, today), review(first.form, today, none))
}
