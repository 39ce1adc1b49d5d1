// The finished claim, in the words that go to the distributor.
import fields
import unicode
import ./form { Entry, Form }
import ./reasons { reductions }
import ./review { Review }
import ./ruling { Ruling }
import ./settlement { Figures, Settlement, minute_rate }
import ./words

pub const visit_has_a_claim =
  "This visit already has a claim, and these repairs belong on that one."

pub data Fact { key label: Text, value: Text }

fn or_dash(text: Str) -> Text {
  if text.is_blank() { "—" } else { text.trim() }
}

pub fn visit_facts(form: Form) -> List<Fact> {
  [
    Fact { label: "Garage", value: or_dash(form.garage) },
    Fact { label: "Job card", value: or_dash(form.job_card) },
    Fact { label: "Repair date", value: form.repaired_on.map(words.date) else "—" },
    Fact { label: "Registration", value: or_dash(unicode.upper(form.plate)) },
    Fact { label: "Model", value: form.model?.label else "—" },
    Fact { label: "Engine", value: form.engine.map(it => "{it.code}, {it.label}") else "—" },
    Fact { label: "Build date", value: form.built_on.map(words.date) else "—" },
  ]
}

pub fn heading(index: Size, review: Review) -> Text {
  match review.settlement.rulings[index] {
    :incomplete if review.earlier_claim is not none => "{index + 1}. Not counted"
    :incomplete => "{index + 1}. Incomplete, and not counted"
    :accepted(repair) => "{index + 1}. {repair.old_part.kind.label}: accepted"
    :refused(repair, _) => "{index + 1}. {repair.old_part.kind.label}: refused"
  }
}

pub fn history(entry: Entry, ruling: Ruling) -> Text? {
  repair = try ruling.repair()
  (fitted, failed) = (repair.life.fitted, repair.life.failed)
  fault = if entry.fault.is_blank() { "" } else { " Fault: {entry.fault.trim()}" }
  "{repair.old_part.number} was fitted on {words.date(fitted.date)} at {words.km(fitted.km)}, "
    + "and failed on {words.date(failed.date)} at {words.km(failed.km)}. "
    + "It was replaced by {repair.new_part.number}.{fault}"
}

pub data Line { item: Text, booked: Text = "", allowed: Text = "", claimed: Text, paid: Text }
pub Line is fields.Fields

// A line for each repair's part and one for its labor, and then the total.
pub fn lines(visit: Settlement) -> List<Line> {
  var found = List<Line>()
  for index, ruling in visit.rulings {
    part = ruling.repair()?.new_part else continue
    figures = visit.figures(index)
    found.push(Line {
      item: "{index + 1}. {part.kind.label} {part.number}",
      claimed: words.euros(figures.parts_asked),
      paid: words.euros(figures.parts_paid),
    })

    labor = "{index + 1}. Labor at {words.euros(minute_rate * 60)} an hour"
    found.push(timed_line(labor, Figures { ..figures, parts_asked: 0, parts_paid: 0 }))
  }

  found + [timed_line("Total", visit.total())]
}

fn timed_line(item: Text, figures: Figures) -> Line {
  Line {
    item,
    booked: "{figures.booked} min",
    allowed: "{figures.allowed} min",
    claimed: words.euros(figures.asked()),
    paid: words.euros(figures.paid()),
  }
}

// The claim as plain text, for an e-mail.
pub fn as_text(form: Form, review: Review) -> Text {
  visit = review.settlement
  draft = if review.is_complete() { "" } else { " (draft, not complete)" }
  var out: List<Text> = ["Warranty claim to Falkenrath Autoteile GmbH{draft}", ""]
  if review.earlier_claim is not none { out.extend([visit_has_a_claim, ""]) }
  for fact in visit_facts(form) { out.push("{fact.label}: {fact.value}") }

  for index, ruling in visit.rulings {
    out.extend(["", heading(index, review)])
    if history(form.entries[index], ruling) is some(text) { out.push(text) }
  }

  out.push("")
  for line in lines(visit) {
    time = if line.booked.is_empty() { "" } else { " ({line.allowed} allowed of {line.booked})" }
    out.push("{line.item}: {line.paid} of {line.claimed}{time}")
  }

  for cut in reductions(visit) {
    out.extend([
      "",
      "{cut.kind.label}: {cut.cause.label}, −{cut.minutes} min, −{words.euros(cut.amount)}",
    ])
    out.extend(cut.reasons)
  }

  out.join("\n")
}
