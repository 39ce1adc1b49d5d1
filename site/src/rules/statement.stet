// The finished claim, in the words that go to the distributor.
import fields
import time { Date }
import unicode
import ./catalog { Euros }
import ./details { Details, in_fours }
import ./examples { is_unchanged_example }
import ./form { Entry, Form }
import ./labor_sheet { LaborSheet, labor_sheet }
import ./numbers { Number }
import ./reasons { Reduction, reductions }
import ./review { Review }
import ./ruling { Ruling }
import ./settlement { Figures, Settlement, minute_rate }
import ./words

pub const visit_has_a_claim =
  "This visit already has a claim, and these repairs belong on that one."

// All that a statement says. It holds its own words and figures, so that showing it needs neither
// the catalog nor the labor guide.
pub data Sheet {
  draft: Draft?,
  asked: Euros,
  due: Euros,
  minutes_allowed: Int,
  facts: List<Fact>,
  repairs: List<Paragraph>,
  lines: List<Line>,
  cuts: List<Reduction>,
  labor: LaborSheet,
}

pub type Draft = incomplete | later_claim
pub data Fact { key label: Text, value: Text }
pub data Paragraph { key heading: Text, history: Text? }

// A sent claim's sheet is saved as words, so these are all that tell its lines apart later. They
// can't change, or the sheets that are already saved would be misread.
const garage_label = "Garage"
const customer_number_label = "Customer number"
const iban_label = "IBAN"
const accepted_ending = ": accepted"
const total_item = "Total"

pub fn Fact.is_about_the_garage(self) -> Bool {
  @label == garage_label or @label == customer_number_label or @label == iban_label
}

pub fn Paragraph.is_accepted(self) -> Bool { @heading.ends_with(accepted_ending) }

pub fn Line.is_total(self) -> Bool { @item == total_item }

// What sending adds to a statement.
pub data Stamp { number: Number, sent_on: Date, replaces: Number? }

pub fn Stamp.facts(self) -> List<Fact> {
  [
    Fact { label: "Claim number", value: @number.label() },
    Fact { label: "Sent on", value: words.date(@sent_on) },
  ]
    + if @replaces is some(withdrawn) {
      [Fact { label: "Replaces", value: withdrawn.label() }]
    } else {
      []
    }
}

pub fn sheet_of(form: Form, review: Review, details: Details) -> Sheet {
  // The totals, and whether it's a draft, come from the review, which never sees the details.
  claim result.due == review.settlement.total().due()
  claim result.asked == review.settlement.total().asked()
  claim result.minutes_allowed == review.settlement.total().allowed
  claim (result.draft is none) == review.is_complete()

  claim shows(result.facts, if is_unchanged_example(form) { Details {} } else { details })

  visit = review.settlement
  total = visit.total()
  Sheet {
    draft: why_a_draft(review),
    asked: total.asked(),
    due: total.due(),
    minutes_allowed: total.allowed,
    facts: garage_facts(form, details) + visit_facts(form),
    repairs: List.filled_by(visit.rulings.size, i => Paragraph {
      heading: heading(i, review),
      history: history(form.entries[i], visit.rulings[i]),
    }),
    lines: lines(visit),
    cuts: reductions(visit),
    labor: labor_sheet(visit),
  }
}

// Each detail that isn't blank comes after the garage's name, and no other line has such a label.
pub spec fn shows(facts: [Fact], details: Details) -> Bool {
  iban_at = if details.customer_number is none { 1 } else { 2 }
  facts.size > 2 and facts[0].label == "Garage" and every i, fact in facts {
    (fact.label == "Customer number") == (i == 1 and details.customer_number is not none)
      and (fact.label == "IBAN") == (i == iban_at and details.iban is not none)
      and (fact.label != "Customer number" or details.customer_number == fact.value)
      and (fact.label != "IBAN" or (details.iban is some(iban) and fact.value == in_fours(iban)))
  }
}

fn why_a_draft(review: Review) -> Draft? {
  if review.is_complete() { return none }
  if review.earlier_claim is none { :incomplete } else { :later_claim }
}

fn or_dash(text: Str) -> Text {
  if text.is_blank() { "—" } else { text.trim() }
}

fn garage_facts(form: Form, details: Details) -> List<Fact> {
  var facts: List<Fact> = [Fact { label: garage_label, value: or_dash(form.garage) }]

  // An example is another garage's.
  if is_unchanged_example(form) { return facts }
  if details.customer_number is some(number) {
    facts.push(Fact { label: customer_number_label, value: number })
  }

  if details.iban is some(iban) {
    facts.push(Fact { label: iban_label, value: in_fours(iban) })
  }

  facts
}

fn visit_facts(form: Form) -> List<Fact> {
  [
    Fact { label: "Job card", value: or_dash(form.job_card) },
    Fact { label: "Repair date", value: form.repaired_on.map(words.date) else "—" },
    Fact { label: "Registration", value: or_dash(unicode.upper(form.plate)) },
    Fact { label: "Model", value: form.model?.label else "—" },
    Fact { label: "Engine", value: form.engine.map(it => "{it.code}, {it.label}") else "—" },
    Fact { label: "Build date", value: form.built_on.map(words.date) else "—" },
  ]
}

// `Paragraph.is_accepted` reads this back, to find which repairs a saved statement accepted.
fn heading(index: Size, review: Review) -> Text {
  match review.settlement.rulings[index] {
    :incomplete if review.earlier_claim is not none => "{index + 1}. Not counted"
    :incomplete => "{index + 1}. Incomplete, and not counted"
    :accepted(repair) => "{index + 1}. {repair.old_part.kind.label}{accepted_ending}"
    :refused(repair, _) => "{index + 1}. {repair.old_part.kind.label}: refused"
  }
}

fn history(entry: Entry, ruling: Ruling) -> Text? {
  repair = try ruling.repair()
  (fitted, failed) = (repair.life.fitted, repair.life.failed)
  fault = if entry.fault.is_blank() { "" } else { " Fault: {entry.fault.trim()}" }
  "{repair.old_part.number} was fitted on {words.date(fitted.date)} at {words.km(fitted.km)}, "
    + "and failed on {words.date(failed.date)} at {words.km(failed.km)}. "
    + "It was replaced by {repair.new_part.number}.{fault}"
}

// `paid` is what's due. It keeps that name because sent claims are saved with it.
pub data Line { item: Text, booked: Text = "", allowed: Text = "", claimed: Text, paid: Text }
pub Line is fields.Fields

// A line for each repair's part and one for its labor, and then the total.
fn lines(visit: Settlement) -> List<Line> {
  var found = List<Line>()
  for index, ruling in visit.rulings {
    part = ruling.repair()?.new_part else continue
    figures = visit.figures(index)
    found.push(Line {
      item: "{index + 1}. {part.kind.label} {part.number}",
      claimed: words.euros(figures.parts_asked),
      paid: words.euros(figures.parts_due),
    })

    labor = "{index + 1}. Labor at {words.euros(minute_rate * 60)} an hour"
    found.push(timed_line(labor, Figures { ..figures, parts_asked: 0, parts_due: 0 }))
  }

  found + [timed_line(total_item, visit.total())]
}

fn timed_line(item: Text, figures: Figures) -> Line {
  Line {
    item,
    booked: "{figures.booked} min",
    allowed: "{figures.allowed} min",
    claimed: words.euros(figures.asked()),
    paid: words.euros(figures.due()),
  }
}

// The claim as plain text, for an e-mail.
pub fn as_text(sheet: Sheet, stamp: Stamp? = none) -> Text {
  draft = if sheet.draft is none { "" } else { " (draft, not complete)" }
  var out: List<Text> = ["Warranty claim to Falkenrath Autoteile GmbH{draft}", ""]
  if sheet.draft == :later_claim { out.extend([visit_has_a_claim, ""]) }
  for fact in (stamp?.facts() else []) + sheet.facts { out.push("{fact.label}: {fact.value}") }

  for repair in sheet.repairs {
    out.extend(["", repair.heading])
    if repair.history is some(text) { out.push(text) }
  }

  out.push("")
  for line in sheet.lines {
    minutes = if line.booked.is_empty() { "" } else { " ({line.allowed} allowed of {line.booked})" }
    out.push("{line.item}: {line.paid} of {line.claimed}{minutes}")
  }

  for cut in sheet.cuts {
    out.extend([
      "",
      "{cut.part}: {cut.cause.label}, −{cut.minutes} min, −{words.euros(cut.amount)}",
    ])
    out.extend(cut.reasons)
  }

  out.join("\n")
}
