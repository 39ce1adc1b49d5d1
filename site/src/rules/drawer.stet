// All the claims that are kept in this browser.
import json { Json }
import time { Date }
import ./catalog { Euros }
import ./details { Details }
import ./drawer_terms { clash, is_claimed_once, is_kept, is_sent_as, is_sound, overlap }
import ./examples { Example, is_unchanged_example }
import ./form { Form }
import ./numbers { Number, Numbers }
import ./sent_parts { SentPart, accepted_parts, are_accepted }
import ./sent { Sent, TypedNote }
import ./state { obstacle_to_sending }
import ./statement { Stamp, sheet_of, shows }
import ./visits { Visits, a_part_is_paid_once, has_sent, share_a_visit }

part proofs/drawer

pub data Filed { key id: Int, form: Form, sent: Sent? = none, last_withdrawn: Number? = none }

// The failed parts that the claim accepted, if it has been sent.
pub fn Filed.sent_parts(self) -> List<SentPart> {
  sent = @sent else return []
  sent.sent_parts(@form.entries)
}

// Only this file can change the claims, so no other can go around a sent one's lock.
pub type Drawer {
  pub readonly files: List<Filed> = [],
  next_id: Int = 1,
  pub last_opened: Int = 1,
  numbers: Numbers = Numbers(),
}
  // A sent claim isn't changed or lost, unless it's withdrawn.
  claim every method except [withdraw] {
    every was in old @files { is_kept(was, @files) }
  }
  // A number that's been given stays on record.
  claim every method {
    every number: Number {
      if old @numbers.has_given(number) { @numbers.has_given(number) }
    }
  }
  // Nothing is sent for a visit or a failed part that a sent claim has, even if some that an
  // earlier release sent have the same.
  claim every method {
    every now in @files { is_kept(now, old @files) or is_claimed_once(now, old @files) }
  }
  // This isn't a claim on the value, which would compare every pair of claims each time it's read.
  claim every method {
    if is_sound(old @files, old @numbers) { is_sound(@files, @numbers) }
  }

pub Drawer is Json { is_saved = true }

pub fn Drawer.holding(form: Form) -> Drawer {
  claim is_sound(result.files, result.numbers)

  Drawer { files: [Filed { id: 1, form }], next_id: 2 }
}

pub fn Drawer.find(self, id: Int) -> Filed? { @files.first_where(filed => filed.id == id) }

// Which one was last opened doesn't count.
pub fn Drawer.has_same_claims(self, other: Drawer) -> Bool {
  @files == other.files and @next_id == other.next_id and @numbers == other.numbers
}

fn Drawer.place_of_unsent(self, id: Int) -> Size? {
  @files.find_where(filed => filed.id == id and filed.sent is none)
}

// Returns false, and changes nothing, if the claim has been deleted or sent.
pub fn Drawer.change(edit self, id: Int, make_change: pure fn(edit Form)) -> Bool {
  index = @place_of_unsent(id) else return false
  make_change(edit @files[index].form)
  true
}

// Files a form, and returns its id. If the newest claim is the caller's `own` and is just the same,
// as after a double click, that one is used. Another tab's isn't, since it may be about to fill it
// in.
pub fn Drawer.file(edit self, form: Form, own: [Int] = []) -> Int {
  claim own.has(result) or result == old @next_id

  // A visit's first claim is the one with the lowest id, so what's just been started has the
  // highest.
  claim result == @next_id - 1

  newest = @next_id - 1
  if own.has(newest) and @find(newest) == Filed { id: newest, form } { return newest }

  @files.push(Filed { id: @next_id, form })
  @next_id += 1
  @next_id - 1
}

pub fn Drawer.remove(edit self, id: Int) -> Filed? { @files.remove(try @place_of_unsent(id)) }

pub fn Drawer.put_back(edit self, filed: Filed) {
  require filed.sent is none

  if @find(filed.id) is not none { return }
  @files.push(filed)
  @files.sort_by(it => it.id)
}

// The claim is reviewed here, since another tab may have just changed it or sent another. Returns
// none if it can't be sent.
pub fn Drawer.send(edit self, id: Int, today: Date, spare: Numbers, details: Details) -> Number? {
  // A claim is sent just when it's complete, has an amount due and isn't an unchanged example.
  claim match old @place_of_unsent(id) {
    none => result is none
    some(place) => (result is not none) == can_be_sent(old @files[place], old @files, today)
  }

  claim match result {
    none => identical(self, old self)
    some(number) => number.year == today.year
      and not old @numbers.has_given(number)
      and not spare.has_given(number)
      and old @place_of_unsent(id) is some(place)
      and is_sent_right(@files[place], old @files[place], old @files, number, today)
      and @files[place].sent is some(sent)
      and shows(sent.sheet.facts, details)
  }

  index = try @place_of_unsent(id)
  filed = @files[index]
  reviewed = Visits(@files).review(filed, today)
  if obstacle_to_sending(filed.form, reviewed) is not none { return none }

  repaired_on = filed.form.repaired_on else panic("a complete claim has a repair date")
  number = @numbers.give(today.year, spare)
  stamp = Stamp { number, sent_on: today, replaces: filed.last_withdrawn }
  parts = accepted_parts(reviewed.settlement.rulings, number, repaired_on)
  sent = Sent(stamp, sheet_of(filed.form, reviewed, details), parts)

  proof overlaps_no_sent_claim(@files, filed, sent, today)
  @files[index].sent = sent
  number
}

spec fn can_be_sent(filed: Filed, files: [Filed], today: Date) -> Bool {
  reviewed = Visits(files).review(filed, today)
  reviewed.is_complete()
    and reviewed.settlement.total().due() > 0
    and not is_unchanged_example(filed.form)
}

// It has the amount due and the accepted parts that it had just before, and all of it is
// outstanding.
spec fn is_sent_right(now: Filed, was: Filed, files: [Filed], number: Number, today: Date) -> Bool {
  visit = Visits(files).review(was, today).settlement
  now.sent is some(sent)
    and now.form == was.form
    and sent.stamp == Stamp { number, sent_on: today, replaces: was.last_withdrawn }
    and sent.sheet.due == visit.total().due()
    and sent.cents_outstanding() == sent.sheet.due.units
    and was.form.repaired_on is some(repaired_on)
    and are_accepted(sent.saved_parts(), visit.rulings, number, repaired_on)
}

// A sent claim is found by its number, since another tab may have withdrawn it and sent it again.
fn Drawer.place_of_sent(self, number: Number) -> Size? {
  @files.find_where(filed => filed.sent is some(sent) and sent.stamp.number == number)
}

pub fn Drawer.withdraw(edit self, number: Number) -> Bool {
  // It's only that claim, and never one with a credit note or a write-off.
  claim every was in old @files {
    is_kept(was, @files)
      or (result
        and is_sent_as(was, number)
        and was.sent is some(sent)
        and sent.notes.is_empty()
        and sent.written_off == 0)
  }

  index = @place_of_sent(number) else return false
  if @files[index].sent is some(sent) and not sent.can_be_withdrawn() { return false }
  @files[index].sent = none
  @files[index].last_withdrawn = number
  true
}

pub fn Drawer.record(edit self, number: Number, typed: TypedNote, today: Date) -> Bool {
  index = @place_of_sent(number) else return false
  if edit @files[index].sent is some(sent) { sent.record(typed, today) } else { false }
}

pub fn Drawer.remove_note(edit self, number: Number, note_number: Str, amount: Euros) -> Bool {
  index = @place_of_sent(number) else return false
  if edit @files[index].sent is some(sent) { sent.remove_note(note_number, amount) } else { false }
}

pub fn Drawer.write_off(edit self, number: Number, amount: Euros) -> Bool {
  index = @place_of_sent(number) else return false
  if edit @files[index].sent is some(sent) { sent.write_off(amount) } else { false }
}

pub fn Drawer.take_back_write_off(edit self, number: Number) {
  index = @place_of_sent(number) else return
  if edit @files[index].sent is some(sent) { sent.take_back_write_off() }
}

// The garage on the newest claim that isn't one of the examples.
pub fn Drawer.own_garage(self) -> Text {
  for filed in reverse @files {
    garage = filed.form.garage
    is_example = Example.all.any(example => example.form().garage == garage)
    if not garage.is_blank() and not is_example { return garage }
  }

  ""
}
