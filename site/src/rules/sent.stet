// A claim as it went to Falkenrath, and what has been credited or written off since.
import json { Json }
import time { Date }
import unicode
import ./catalog { Euros }
import ./form { Entry }
import ./gaps { Gap, check }
import ./sent_parts { SentPart }
import ./statement { Sheet, Stamp }
import ./typed { read_euros }
import ./words

pub data CreditNote { key number: Text, dated: Date, amount: Euros }
pub data TypedNote { number: Text = "", dated: Date?, amount: Text = "" }

pub type Sent {
  pub readonly stamp: Stamp,
  pub readonly sheet: Sheet,
  // These may lack their days of failure, so other files get them from `sent_parts`.
  parts: List<SentPart>,
  pub readonly notes: List<CreditNote> = [],
  // This is an amount, so that removing a credit note can't write off more than the garage chose
  // to.
  pub readonly written_off: Euros = 0,
}
  claim every note in @notes { note.amount > 0 }
  claim 0 <= @written_off.units <= @sheet.due.units - @notes.sum(note => note.amount.units)
  // Nothing that's credited or written off changes what was sent.
  claim every method {
    identical((@stamp, @sheet, @parts), old (@stamp, @sheet, @parts))
  }
  // Only these two give anything up, and app.stet says when they may.
  claim every method except [write_off] { @written_off <= old @written_off }
  claim every method except [remove_note] {
    every note in old @notes { @notes.has(note) }
  }

pub Sent is Json

pub fn Sent.new(stamp: Stamp, take sheet: Sheet, take parts: List<SentPart>) -> Sent {
  proved require sheet.due > 0

  Sent { stamp, sheet, parts }
}

// The failed parts that the claim accepted, given its form's entries. If an earlier release didn't
// save a part's day of failure, that's taken from its entry. The parts are in the order of the
// accepted repairs, and the saved statement says which those were, whatever the catalog says today.
pub fn Sent.sent_parts(self, entries: [Entry]) -> List<SentPart> {
  claim result.size == @parts.size
  claim every i, part in @parts {
    result[i] == SentPart { ..part, failed_on: part.failed_on else result[i].failed_on }
  }

  var failure_days = List<Date?>()
  for index, entry in entries {
    if @sheet.repairs.get(index) is some(repair) and repair.is_accepted() {
      failure_days.push(entry.failed_on)
    }
  }

  List.filled_by(@parts.size, i => SentPart {
    ..@parts[i],
    failed_on: @parts[i].failed_on else (failure_days.get(i) else none),
  })
}

// Only claims can see the parts as they're saved.
pub spec fn Sent.saved_parts(self) -> [SentPart] { @parts }

pub spec fn Sent.cents_credited(self) -> Int { @notes.sum(note => note.amount.units) }

pub spec fn Sent.cents_outstanding(self) -> Int {
  @sheet.due.units - @cents_credited() - @written_off.units
}

pub fn Sent.credited(self) -> Euros {
  claim result.units == @cents_credited() and result >= 0

  Euros.units(@notes.sum(note => note.amount.units))
}

pub fn Sent.outstanding(self) -> Euros {
  claim result.units == @cents_outstanding()

  // The three add up to the amount due, to the cent, and none is negative.
  claim @credited().units + @written_off.units + result.units == @sheet.due.units
  claim @credited() >= 0 and @written_off >= 0 and result >= 0

  @sheet.due - @credited() - @written_off
}

pub fn Sent.can_be_withdrawn(self) -> Bool { @notes.is_empty() and @written_off == 0 }

spec fn Sent.takes(self, typed: TypedNote, today: Date) -> Bool {
  number = unicode.trim(typed.number)
  not number.is_empty()
    and (every note in @notes { unicode.name_key(note.number) != unicode.name_key(number) })
    and typed.dated is some(dated)
    and @stamp.sent_on <= dated <= today
    and read_euros(typed.amount) is some(amount)
    and 0 < amount.units <= @cents_outstanding()
}

// Returns false, and records nothing, if the note has a mistake.
pub fn Sent.record(edit self, typed: TypedNote, today: Date) -> Bool {
  claim result == old @takes(typed, today) and @written_off == old @written_off
  claim if result {
    @notes.size == old @notes.size + 1
      and @notes[..@notes.size - 1] == old @notes
      and @notes.last() is some(note)
      and note.number == unicode.trim(typed.number)
      and typed.dated == note.dated
      and read_euros(typed.amount) == note.amount
  } else {
    @notes == old @notes
  }

  if not @mistakes_in(typed, today).is_empty() { return false }
  dated = typed.dated else panic("a blank date is a mistake")
  amount = read_euros(typed.amount) else panic("an unreadable amount is a mistake")
  @notes.push(CreditNote { number: unicode.trim(typed.number), dated, amount })
  true
}

// Returns false, and removes nothing, unless the claim has a note with that number and amount.
pub fn Sent.remove_note(edit self, number: Str, amount: Euros) -> Bool {
  claim result == any note in old @notes { note.number == number and note.amount == amount }
  claim @notes == (old @notes).filter(note => note.number != number or note.amount != amount)
    and @written_off == old @written_off

  is_there = @notes.any(note => note.number == number and note.amount == amount)
  @notes.retain(note => note.number != number or note.amount != amount)
  is_there
}

// Returns false, and writes nothing off, unless just that amount is outstanding.
pub fn Sent.write_off(edit self, amount: Euros) -> Bool {
  claim result == (amount.units == old @cents_outstanding()) and @notes == old @notes
  claim @written_off.units == old @written_off.units + if result { amount.units } else { 0 }
  claim if result { @cents_outstanding() == 0 }

  if amount != @outstanding() { return false }
  @written_off += amount
  true
}

pub fn Sent.take_back_write_off(edit self) {
  claim @written_off == 0 and @notes == old @notes

  @written_off = 0
}

pub fn Sent.mistakes_in(self, typed: TypedNote, today: Date) -> List<Gap> {
  claim result.is_empty() == @takes(typed, today)

  check(:note_number, mistakes: [@number_mistake(typed.number)])
    + check(:note_date, mistakes: [@date_mistake(typed.dated, today)])
    + check(:note_amount, mistakes: [@amount_mistake(typed.amount)])
}

fn Sent.number_mistake(self, typed: Str) -> Text? {
  number = unicode.trim(typed)
  if number.is_empty() { return "Give the credit note's number." }
  if @notes.any(note => unicode.name_key(note.number) == unicode.name_key(number)) {
    return "That's already on this claim."
  }

  none
}

fn Sent.date_mistake(self, typed: Date?, today: Date) -> Text? {
  dated = typed else return "Give the credit note's date."
  if dated < @stamp.sent_on { return "That's before the claim was sent." }
  if dated > today { return "That's in the future." }
  none
}

fn Sent.amount_mistake(self, typed: Str) -> Text? {
  amount = read_euros(typed)
    else return "Give euros above zero, such as 1234,50, with at most two decimals."
  if amount <= 0 { return "Give an amount above zero." }
  if amount > @outstanding() {
    return "That's more than the {words.euros(@outstanding())} outstanding."
  }

  none
}
