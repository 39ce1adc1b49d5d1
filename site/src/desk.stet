// The page's state: the saved claims, and which of them is open. Each change is saved as it's made.
import json
import locale
import storage
import time
import widgets/dialog
import widgets/toasts
import ./rules/details { Details }
import ./rules/drawer { Drawer }
import ./rules/examples { Example }
import ./rules/form { Entry, Form }
import ./rules/numbers { Number, Numbers }
import ./rules/sent { TypedNote }
import ./rules/visits { Visits }

pub table Screen | label: Str {
  editor         | "Claim form"
  statement      | "Statement"
  claims         | "All claims"
  catalog        | "Catalog"
}

live store = storage.slot("claims", Drawer.holding(Example.shared_work.form()))

// A second record of the numbers that were given, for when the claims are damaged, or a crash has
// taken their last save.
live spare_numbers = storage.slot("numbers", Numbers(), area: :unsent)

live saved_details = storage.slot("details", Details {})

// Each tab can have a different claim open.
pub var open_id = @store.value.last_opened
pub var screen = Screen.editor
pub var today = local_today()
var started_here = List<Int>()

pub live files = @store.value.files
pub live visits = Visits(@files)
pub live is_unreadable = @store.is_unreadable
pub live open_claim = @store.value.find(@open_id)
pub live open_form = @open_claim?.form
pub live details = @saved_details.value
pub live are_details_unreadable = @saved_details.is_unreadable

fn local_today() -> time.Date { locale.local_date(Clock.now()) else time.date(Clock.now()) }

// A workshop's computer stays on overnight, and mustn't then take today for the future.
task follow_the_date {
  loop {
    await sleep(1m)
    @today = local_today()
  }
}

pub fn show(next: Screen) {
  @screen = next
  Window.scroll_into_view("top")
}

pub fn is_sent(id: Int) -> Bool { @store.value.find(id)?.sent is not none }

pub fn open(id: Int) {
  @open_id = id
  @store.change(drawer => drawer.last_opened = id)
  show(if is_sent(id) { :statement } else { :editor })
}

pub fn start(form: Form) {
  own = copy @started_here
  id = @store.change(drawer => drawer.file(form, own: own))
  @started_here.push(id)
  open(id)
}

pub fn start_blank() {
  var form = Form { garage: @store.value.own_garage(), repaired_on: @today }
  form.add_entry()
  start(form)
}

pub action delete(id: Int) {
  overlap if running

  filed = @store.change(drawer => drawer.remove(id)) else return
  if await toasts.show_with_button("The claim was deleted.", "Undo") {
    @store.change(drawer => drawer.put_back(filed))
  }
}

// If another tab has just deleted or sent the open claim, the page says so in place of its form.
pub fn change(make_change: pure fn(edit Form)) {
  id = @open_id
  _ = @store.change(drawer => drawer.change(id, make_change))
}

pub fn change_entry(id: Int, make_change: pure fn(edit Entry)) {
  change(form => form.change_entry(id, make_change))
}

pub fn add_entry() { change(form => form.add_entry()) }

// Undo puts the entry back in the claim that it came from, whichever is open by then. While that
// claim is deleted or sent, Undo is offered again.
pub action remove_entry(id: Int) {
  overlap if running

  form_id = @open_id
  entries = copy (@open_form else return).entries
  position = entries.find_where(entry => entry.id == id) else return
  change(form => form.entries.retain(entry => entry.id != id))

  removed = entries[position]
  var notice = "Repair {position + 1} was removed."
  while await toasts.show_with_button(notice, "Undo") {
    if @store.change(drawer => drawer.change(form_id, form => form.put_back(removed))) { return }
    until = if is_sent(form_id) { "is withdrawn" } else { "does" }
    notice = "Repair {position + 1} can't come back until its claim {until}."
  }
}

// Returns false if the browser couldn't save them. The slot hears of this write. Its own `set`
// would hold on to details that weren't saved, and then miss those that another tab saves.
pub fn save_details(next: Details) -> Bool { Storage.set(:local, "details", json.encode(next)) }

// `today` can be a minute behind, which won't do for a date that's kept.
fn refresh_today() -> time.Date {
  @today = local_today()
  @today
}

pub fn send() {
  (id, date, spare) = (@open_id, refresh_today(), copy @spare_numbers.value)
  current = copy @details
  (before, given) = @store.change(drawer => {
    was = copy drawer
    (was, drawer.send(id, date, spare, current))
  })

  number = given else return

  // A number that isn't saved could be given again, so nobody may see it.
  if @store.has_failed {
    @store.change(drawer => drawer = copy before)
    toasts.show("This browser couldn't save the claim, so it isn't marked as sent.", kind: :error)
    return
  }

  @spare_numbers.change(numbers => numbers.note(number))
}

pub action withdraw(number: Number) {
  skip if running

  detail = "It can then be changed or deleted. If it's sent again, it gets a new number."
  question = "Withdraw {number.label()}?"
  if not await dialog.confirm(question, detail: detail, accept: "Withdraw", is_destructive: true) {
    return
  }

  if not @store.change(drawer => drawer.withdraw(number)) {
    toasts.show("{number.label()} has changed in another tab, so nothing was done.", kind: :warning)
  }
}

// Returns false if nothing was recorded.
pub fn record(number: Number, typed: TypedNote) -> Bool {
  date = refresh_today()
  @store.change(drawer => drawer.record(number, typed, date))
}

pub fn remove_note(number: Number, note_number: Str) {
  @store.change(drawer => drawer.remove_note(number, note_number))
}

pub fn write_off(number: Number) { @store.change(drawer => drawer.write_off(number)) }

pub fn take_back_write_off(number: Number) {
  @store.change(drawer => drawer.take_back_write_off(number))
}
