import unicode
import ./examples { Example }
import ./form { Form }
import ./helpers { day }

// Registrations with the same `car` have the same letters and digits, in any case.
table Plate | typed: Str           | car: Int? {
  example   | "K-MS 2041"          | 1
  squeezed  | " kms2041"           | 1
  pasted    | "K–MS\u{a0}2041"     | 1
  strayed   | "k.m\u{200b}s/2041?" | 1
  umlaut    | "TÖL-A 1"            | 2
  lowered   | "töl a-1"            | 2
  no_umlaut | "TOL-A 1"            | 3
  blank     | " "                  | none
  dash      | " - "                | none
  query     | "?"                  | none
}

// The first example, as it is or with another job card, registration and repair date.
type Saved = unchanged | on_the_day(Plate) | a_day_later(Plate) | undated(Plate)

fn Saved.form(self) -> Form {
  example = Example.shared_work.form()
  changed = Form { ..example, job_card: "B-9" }
  match self {
    :unchanged => example
    :on_the_day(plate) => Form { ..changed, plate: plate.typed }
    :a_day_later(plate) => Form { ..changed, plate: plate.typed, repaired_on: day("2026-11-26") }
    :undated(plate) => Form { ..changed, plate: plate.typed, repaired_on: none }
  }
}

fn Saved.shares_visit(self, other: Saved) -> Bool {
  (self, other) is (:on_the_day(a), :on_the_day(b)) | (:a_day_later(a), :a_day_later(b))
    and a.car is not none
    and a.car == b.car
}

test "whatever is saved, just the first claim for each visit has an amount due" (
  saved: List<Saved>,
) {
  files = List.filled_by(saved.size, i => Filed { id: i + 1, form: saved[i].form() })
  visits = Visits(files)
  for i, one in saved {
    first = saved[..i].find_where(other => one.shares_visit(other))
    found = visits.review(files[i], day("2027-01-01"))
    expect found.earlier_claim == first.map(place => files[place].id)
    if first is none {
      expect found.settlement.total().due() == 468.50
    } else {
      expect found.settlement.total().due() == 0 and not found.is_complete()
    }
  }
}

test "a second copy is found however its registration is spaced" {
  first = Filed { id: 1, form: Saved.on_the_day(:pasted).form() }
  second = Filed { id: 6, form: Saved.on_the_day(:squeezed).form() }
  expect Visits([first, second]).earlier_claim(second) == 1
}

test "the first claim stands though it has no repairs, and wherever it's listed" {
  second = Filed { id: 7, form: Saved.on_the_day(:example).form() }
  first = Filed { id: 3, form: Form { plate: "K-MS 2041", repaired_on: day("2026-11-25") } }
  visits = Visits(each([first, second], [second, first]))
  expect visits.earlier_claim(first) is none and visits.earlier_claim(second) == 3
}

test "every example is left out until it's changed" {
  example = each(Example.all).form()
  changed = Form { ..example, job_card: "B-9" }
  files = List.filled_by(4, i => Filed { id: i + 1, form: [example, changed][i % 2] })
  expect files.map(filed => Visits(files).earlier_claim(filed)) == [none, none, none, 2]
}

test "a pasted registration may have another hyphen or space, or an umlaut in two characters" {
  expect plate_key(
    each("TÖL\u{2011}A\u{202f}1", "TÖL\u{2212}A\t1", "TO\u{308}L\u{ad}A1", "TO\u{34f}\u{308}L A1")
  ) == plate_key("töla1")
}

test "of all the characters there are, just the letters and digits that show tell cars apart" {
  set_time_limit(120s)
  plain = plate_key("K-MS 2041")
  for code in 0..=0x10ffff {
    char = Char.of(code) else continue
    category = unicode.category(char).label
    if category is "Cn" | "Co" and code % 256 != 0 { continue }
    counts =
      category is "Lu" | "Ll" | "Lt" | "Lm" | "Lo" | "Nd" and not unicode.is_default_ignorable(char)
    expect (char, plate_key("K-MS 20{char}41") != plain, plate_key("{char}") != "")
      == (char, counts, counts)
  }
}
