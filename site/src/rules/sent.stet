// A claim as it went to Falkenrath, and what has been paid on it since.
import json { Json }
import time { Date }
import unicode
import ./catalog { Euros }
import ./examples { is_unchanged_example }
import ./form { Form }
import ./paid_parts { PaidPart }
import ./review { Field, Gap, Review }
import ./statement { Sheet, Stamp }
import ./typed { read_euros }
import ./words

pub data CreditNote { key number: Text, dated: Date, amount: Euros }
pub data TypedNote { number: Text = "", dated: Date?, amount: Text = "" }

pub type Sent {
  pub readonly stamp: Stamp,
  pub readonly sheet: Sheet,
  pub readonly parts: List<PaidPart>,
  pub readonly notes: List<CreditNote> = [],
  // This is an amount, so that removing a credit note can't write off more than the garage chose
  // to.
  pub readonly written_off: Euros = 0,
}

pub Sent is Json

pub fn Sent.new(stamp: Stamp, take sheet: Sheet, take parts: List<PaidPart>) -> Sent {
  Sent { stamp, sheet, parts }
}

pub fn Sent.credited(self) -> Euros { @notes.sum(note => note.amount) }

pub fn Sent.outstanding(self) -> Euros { @sheet.due - @credited() - @written_off }

pub fn Sent.can_be_withdrawn(self) -> Bool { @notes.is_empty() and @written_off == 0 }

// Returns false, and records nothing, if the note has a mistake.
pub fn Sent.record(edit self, typed: TypedNote, today: Date) -> Bool {
  if not @mistakes_in(typed, today).is_empty() { return false }
  dated = typed.dated else panic("a blank date is a mistake")
  amount = read_euros(typed.amount) else panic("an unreadable amount is a mistake")
  @notes.push(CreditNote { number: unicode.trim(typed.number), dated, amount })
  true
}

pub fn Sent.remove_note(edit self, number: Str) { @notes.retain(note => note.number != number) }

pub fn Sent.write_off(edit self) { @written_off += @outstanding() }

pub fn Sent.take_back_write_off(edit self) { @written_off = 0 }

pub fn Sent.mistakes_in(self, typed: TypedNote, today: Date) -> List<Gap> {
  marked(:note_number, @number_mistake(typed.number))
    + marked(:note_date, @date_mistake(typed.dated, today))
    + marked(:note_amount, @amount_mistake(typed.amount))
}

fn marked(field: Field, mistake: Text?) -> List<Gap> {
  if mistake is none { [] } else { [Gap { field, mistake }] }
}

fn Sent.number_mistake(self, typed: Str) -> Text? {
  number = unicode.trim(typed)
  if number.is_empty() { return "Give the credit note's number." }
  if @notes.any(note => unicode.name_key(note.number) == unicode.name_key(number)) {
    return "That's already on this claim."
  }

  none
}

fn Sent.date_mistake(self, typed: Date?, today: Date) -> Text? {
  dated = typed else return "Give the credit note's date."
  if dated < @stamp.sent_on { return "That's before the claim was sent." }
  if dated > today { return "That's in the future." }
  none
}

fn Sent.amount_mistake(self, typed: Str) -> Text? {
  amount = read_euros(typed)
    else return "Give euros above zero, such as 1234,50, with at most two decimals."
  if amount <= 0 { return "Give an amount above zero." }
  if amount > @outstanding() {
    return "That's more than the {words.euros(@outstanding())} outstanding."
  }

  none
}

pub table Obstacle | reason: Str {
  example          | "This is an unchanged example, so it can't be marked as sent."
  draft            | "This is a draft, so it can't be marked as sent."
  nothing_due      | "Nothing is due on this claim, so it can't be marked as sent."
}

pub fn obstacle_to_sending(form: Form, review: Review) -> Obstacle? {
  if is_unchanged_example(form) { return :example }
  if not review.is_complete() { return :draft }
  if review.settlement.total().paid() > 0 { none } else { :nothing_due }
}
