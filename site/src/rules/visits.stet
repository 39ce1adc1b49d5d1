// A visit has one claim. This compares the saved claims, so that only the first for each is paid.
import time { Date }
import unicode
import ./drawer { Filed }
import ./examples { Example }
import ./form { Form }
import ./review { Review, review }

data Visit { plate: Text, repaired_on: Date }

const example_forms: List<Form> = Example.all.map(example => example.form())

// A registration without its case, spaces and hyphens. One that's pasted may have unusual ones.
fn bare(plate: Str) -> Text {
  var kept = ""
  for char in unicode.name_key(plate).chars {
    is_hyphen = char is '-' | '\u{ad}' | '\u{2010}'..='\u{2015}' | '\u{2212}'
    if not char.is_space() and not is_hyphen { kept.push_char(char) }
  }

  kept
}

// This is none for a claim that isn't compared with any other.
fn visit_of(form: Form) -> Visit? {
  plate = bare(form.plate)
  if plate.is_empty() or example_forms.has(form) { return none }
  Visit { plate, repaired_on: try form.repaired_on }
}

// The id of the claim that was started first, for each visit. Ids are given out in order.
pub type Visits { first_claims: Map<Visit, Int> }

pub fn Visits.new(files: [Filed]) -> Visits {
  var first_claims = Map<Visit, Int>()
  for filed in files {
    visit = visit_of(filed.form) else continue
    first_claims[visit] = min(filed.id, first_claims.get(visit) else filed.id)
  }

  Visits { first_claims }
}

fn Visits.earlier_claim(self, filed: Filed) -> Int? {
  first = try @first_claims.get(try visit_of(filed.form))
  if first < filed.id { first } else { none }
}

pub fn Visits.review(self, filed: Filed, today: Date) -> Review {
  review(filed.form, today, @earlier_claim(filed))
}
