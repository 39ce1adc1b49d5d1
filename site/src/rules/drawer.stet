// All the claims that are kept in this browser.
import json { Json }
import time { Date }
import ./examples { Example }
import ./form { Form }
import ./numbers { Number, Numbers }
import ./paid_parts { accepted_parts }
import ./sent { Sent, TypedNote, obstacle_to_sending }
import ./statement { Stamp, sheet_of }
import ./visits { Visits }

pub data Filed { key id: Int, form: Form, sent: Sent? = none, last_withdrawn: Number? = none }

// Only this file can change the claims, so no other can go around a sent one's lock.
pub type Drawer {
  pub readonly files: List<Filed> = [],
  next_id: Int = 1,
  pub last_opened: Int = 1,
  numbers: Numbers = Numbers(),
}

pub Drawer is Json

pub fn Drawer.holding(form: Form) -> Drawer {
  Drawer { files: [Filed { id: 1, form }], next_id: 2 }
}

pub fn Drawer.find(self, id: Int) -> Filed? { @files.first_where(filed => filed.id == id) }

fn Drawer.place_of_unsent(self, id: Int) -> Size? {
  @files.find_where(filed => filed.id == id and filed.sent is none)
}

// Returns false, and changes nothing, if the claim has been deleted or sent.
pub fn Drawer.change(edit self, id: Int, make_change: pure fn(edit Form)) -> Bool {
  index = @place_of_unsent(id) else return false
  make_change(edit @files[index].form)
  true
}

// Files a form, and returns its id. If the newest claim is the caller's `own` and is just the same,
// as after a double click, that one is used. Another tab's isn't, since it may be about to fill it
// in.
pub fn Drawer.file(edit self, form: Form, own: [Int] = []) -> Int {
  claim own.has(result) or result == old @next_id

  // A visit's first claim is the one with the lowest id, so what's just been started has the
  // highest.
  claim result == @next_id - 1

  newest = @next_id - 1
  if own.has(newest) and @find(newest) == Filed { id: newest, form } { return newest }

  @files.push(Filed { id: @next_id, form })
  @next_id += 1
  @next_id - 1
}

pub fn Drawer.remove(edit self, id: Int) -> Filed? { @files.remove(try @place_of_unsent(id)) }

pub fn Drawer.put_back(edit self, filed: Filed) {
  if @find(filed.id) is not none { return }
  @files.push(filed)
  @files.sort_by(it => it.id)
}

// The claim is reviewed here, since another tab may have just changed it or sent another. Returns
// none if it can't be sent.
pub fn Drawer.send(edit self, id: Int, today: Date, spare: Numbers) -> Number? {
  index = try @place_of_unsent(id)
  filed = @files[index]
  reviewed = Visits(@files).review(filed, today)
  if obstacle_to_sending(filed.form, reviewed) is not none { return none }

  repaired_on = filed.form.repaired_on else panic("a complete claim has a repair date")
  number = @numbers.give(today.year, spare)
  stamp = Stamp { number, sent_on: today, replaces: filed.last_withdrawn }
  parts = accepted_parts(reviewed.settlement.rulings, number, repaired_on)
  @files[index].sent = Sent(stamp, sheet_of(filed.form, reviewed), parts)
  number
}

// A sent claim is found by its number, since another tab may have withdrawn it and sent it again.
fn Drawer.place_of_sent(self, number: Number) -> Size? {
  @files.find_where(filed => filed.sent is some(sent) and sent.stamp.number == number)
}

pub fn Drawer.withdraw(edit self, number: Number) -> Bool {
  index = @place_of_sent(number) else return false
  if @files[index].sent is some(sent) and not sent.can_be_withdrawn() { return false }
  @files[index].sent = none
  @files[index].last_withdrawn = number
  true
}

pub fn Drawer.record(edit self, number: Number, typed: TypedNote, today: Date) -> Bool {
  index = @place_of_sent(number) else return false
  if edit @files[index].sent is some(sent) { sent.record(typed, today) } else { false }
}

pub fn Drawer.remove_note(edit self, number: Number, note_number: Str) {
  index = @place_of_sent(number) else return
  if edit @files[index].sent is some(sent) { sent.remove_note(note_number) }
}

pub fn Drawer.write_off(edit self, number: Number) {
  index = @place_of_sent(number) else return
  if edit @files[index].sent is some(sent) { sent.write_off() }
}

pub fn Drawer.take_back_write_off(edit self, number: Number) {
  index = @place_of_sent(number) else return
  if edit @files[index].sent is some(sent) { sent.take_back_write_off() }
}

// The garage on the newest claim that isn't one of the examples.
pub fn Drawer.own_garage(self) -> Text {
  for filed in reverse @files {
    garage = filed.form.garage
    is_example = Example.all.any(example => example.form().garage == garage)
    if not garage.is_blank() and not is_example { return garage }
  }

  ""
}
