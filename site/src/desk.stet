// The page's state, and all that a user can do to it. store.stet saves each change, and this file
// says what came of it.
import locale
import time
import widgets/toasts
import ./questions { ask_to_remove, ask_to_withdraw, ask_to_write_off }
import ./rules/catalog { Euros }
import ./rules/details { Details }
import ./rules/drawer { Drawer }
import ./rules/form { Entry, Form }
import ./rules/numbers { Number }
import ./rules/sent { TypedNote }
import ./rules/visits { Visits }
import ./store { Outcome, saved_data }

pub table Screen | label: Str {
  editor         | "Claim form"
  statement      | "Statement"
  claims         | "All claims"
  catalog        | "Catalog"
}

live store = saved_data(on.drop: forget_unsaved(value))

// Ids start at 1.
const no_claim = 0

// Each tab can have a different claim open.
pub var open_id = @store.drawer.last_opened
pub var screen = Screen.editor
pub var today = local_today()
var started_here = List<Int>()

pub live files = @store.drawer.files
pub live visits = Visits(@files)
pub live are_claims_unreadable = @store.are_claims_unreadable
pub live has_unsaved = @store.has_unsaved
pub live open_claim = @store.drawer.find(@open_id)
pub live open_form = @open_claim?.form
pub live details = @store.details
pub live are_details_unreadable = @store.are_details_unreadable

fn local_today() -> time.Date { locale.local_date(Clock.now()) else time.date(Clock.now()) }

// A workshop's computer stays on overnight, and mustn't then take today for the future.
task follow_the_date {
  loop {
    await sleep(1m)
    @today = local_today()
  }
}

// The other tab may have given an unsaved claim's id to one of its own, so nothing here may go on
// using that id.
fn forget_unsaved(was_saved: Drawer) {
  if was_saved.find(@open_id) is none { @open_id = no_claim }
  @started_here.clear()
  delete.stop()
  remove_entry.stop()

  notice = "Another tab has saved the claims, so this tab's unsaved changes were dropped."
  toasts.show(notice, kind: :warning, duration: 0s)
}

pub fn show(next: Screen) {
  @screen = next
  Window.scroll_into_view("top")
}

pub fn is_sent(id: Int) -> Bool { @store.drawer.find(id)?.sent is not none }

pub fn open(id: Int) {
  @open_id = id
  _ = @store.change(drawer => drawer.last_opened = id)
  show(if is_sent(id) { :statement } else { :editor })
}

pub fn start(form: Form) {
  // A new claim doesn't rest on unsaved changes, so it needn't be dropped with them.
  _ = @store.catch_up()
  own = copy @started_here
  :ran(id) = @store.change(drawer => drawer.file(form, own: own)) else return
  @started_here.push(id)
  open(id)
}

pub fn start_blank() {
  var form = Form { garage: @store.drawer.own_garage(), repaired_on: @today }
  form.add_entry()
  start(form)
}

pub action delete(id: Int) {
  overlap if running

  :ran(removed) = @store.change(drawer => drawer.remove(id)) else return
  filed = removed else return
  if await toasts.show_with_button("The claim was deleted.", "Undo") {
    _ = @store.change(drawer => drawer.put_back(filed))
  }
}

// If another tab has just deleted or sent the open claim, the page says so in place of its form.
pub fn change(make_change: pure fn(edit Form)) {
  id = @open_id
  _ = @store.change(drawer => drawer.change(id, make_change))
}

pub fn change_entry(id: Int, make_change: pure fn(edit Entry)) {
  change(form => form.change_entry(id, make_change))
}

pub fn add_entry() { change(form => form.add_entry()) }

// Undo puts the entry back in the claim that it came from, whichever is open by then. While that
// claim is deleted or sent, Undo is offered again.
pub action remove_entry(id: Int) {
  overlap if running

  form_id = @open_id
  entries = copy (@open_form else return).entries
  position = entries.find_where(entry => entry.id == id) else return
  change(form => form.entries.retain(entry => entry.id != id))

  removed = entries[position]
  var notice = "Repair {position + 1} was removed."
  while await toasts.show_with_button(notice, "Undo") {
    attempt = @store.change(drawer => drawer.change(form_id, form => form.put_back(removed)))
    :ran(is_back) = attempt else return
    if is_back { return }
    until = if is_sent(form_id) { "is withdrawn" } else { "does" }
    notice = "Repair {position + 1} can't come back until its claim {until}."
  }
}

// Returns false if the browser couldn't save them.
pub fn save_details(next: Details) -> Bool { @store.save_details(next) }

// `today` can be a minute behind, which won't do for a date that's kept.
fn refresh_today() -> time.Date {
  @today = local_today()
  @today
}

pub fn send() {
  (id, date) = (@open_id, refresh_today())
  if @store.send(id, date) == :no_room {
    toasts.show("This browser couldn't save the claim, so it isn't marked as sent.", kind: :error)
  }
}

// A sent claim only changes if that's saved. `what` names the change, for when it can't be.
fn change_sent(number: Number, what: Str, make_change: pure fn(edit Drawer) -> Bool) -> Outcome {
  outcome = @store.change_if_saved(make_change)
  if outcome == :no_room {
    toasts.show("{what} couldn't be saved, so {number.label()} stays as it was.", kind: :error)
  }

  outcome
}

// Another tab may have changed the claim while a question about it was open.
fn change_as_agreed(number: Number, what: Str, make_change: pure fn(edit Drawer) -> Bool) {
  if change_sent(number, what, make_change) is :refused | :overtaken {
    toasts.show("{number.label()} has changed in another tab, so nothing was done.", kind: :warning)
  }
}

pub action withdraw(number: Number) {
  skip if running

  if not await ask_to_withdraw(number) { return }
  change_as_agreed(number, "The withdrawal", drawer => drawer.withdraw(number))
}

// Returns false if nothing was recorded.
pub fn record(number: Number, typed: TypedNote) -> Bool {
  date = refresh_today()
  change_sent(number, "The credit note", drawer => drawer.record(number, typed, date)) == :saved
}

pub action remove_note(number: Number, note_number: Text, amount: Euros) {
  skip if running

  if not await ask_to_remove(note_number, amount) { return }
  change_as_agreed(
    number,
    "Removing {note_number}",
    drawer => drawer.remove_note(number, note_number, amount),
  )
}

pub action write_off(number: Number, amount: Euros) {
  skip if running

  if not await ask_to_write_off(amount) { return }
  change_as_agreed(number, "The write-off", drawer => drawer.write_off(number, amount))
}

pub fn take_back_write_off(number: Number) {
  _ = change_sent(number, "Taking back the write-off", drawer => {
    drawer.take_back_write_off(number)
    true
  })
}
