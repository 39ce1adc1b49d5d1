// All that the page saves in the browser: the claims, the garage's details, and a spare record of
// the numbers that were given. No other file may use `Storage` (package.stet).
import json
import page { StorageArea }
import storage
import time { Date }
import ./rules/details { Details }
import ./rules/drawer { Drawer }
import ./rules/examples { Example }
import ./rules/numbers { Number, Numbers }

// People's data is under these keys and in these areas, so none of them can change.
const claims_key = "claims"
const details_key = "details"
const numbers_key = "numbers"
const main_area = StorageArea.local

// What's in this area outlasts a crash.
const spare_area = StorageArea.unsent

// What can come of `change`, which doesn't depend on there being room.
pub type Attempt<R> =
  // The closure ran, and gave this answer. What it did is saved, or else stays in this tab.
  | ran(R)
  // Another tab had saved, so the unsaved changes that this one was meant for have been dropped.
  | overtaken

// What can come of `change_if_saved`. The change is only made in the first case.
pub type Outcome =
  | saved
  // The rules said no.
  | refused
  // This is as for an `Attempt`.
  | overtaken
  // The browser's storage is full or blocked.
  | no_room

fn drawer_in(text: Text?) -> Drawer? { json.try_decode<Drawer>(try text) }

// `on.drop` runs when unsaved changes give way to another tab's save. It gets what was saved before
// them.
pub helper saved_data(on.drop: Drawer) {
  // The claims aren't in a `storage.slot`. One whose save has failed can't be made to drop what it
  // holds, and stops following the other tabs, and one that's only read makes typing twice as slow.
  var text = Storage.get(main_area, claims_key)
  var found = drawer_in(@text)
  var unsaved: Drawer? = none

  live other_tabs = storage.watch(claims_key, on.outside_change: _ = catch_up())
  live saved = @found else Drawer.holding(Example.shared_work.form())

  // These slots are only read, since their own `set` has that same fault. They hear of a
  // `Storage.set`.
  live details_slot = storage.slot(details_key, Details {}, area: main_area)
  live numbers_slot = storage.slot(numbers_key, Numbers(), area: spare_area)

  pub live drawer = @unsaved else @saved
  pub live has_unsaved = @unsaved is not none
  pub live are_claims_unreadable = @text is not none and @found is none
  pub live details = @details_slot.value
  pub live are_details_unreadable = @details_slot.is_unreadable

  // Takes the claims that another tab has saved, which a frozen tab may not have heard of. Returns
  // true if unsaved changes were dropped for them.
  pub fn catch_up() -> Bool {
    latest = Storage.get(main_area, claims_key)
    if latest == @text { return false }

    dropped_from = if @has_unsaved { some(copy @saved) } else { none }
    (@text, @found, @unsaved) = (latest, drawer_in(latest), none)
    on.drop(dropped_from else return false)
    true
  }

  // A change that can't be saved stays in this tab, until the next one that can.
  pub fn change<R: Owned>(make_change: pure fn(edit Drawer) -> R) -> Attempt<R> {
    if catch_up() { return :overtaken }
    var next = copy @drawer
    answer = make_change(edit next)
    if not save_claims(next) {
      @unsaved = if next.has_same_claims(@saved) { none } else { next }
    }

    :ran(answer)
  }

  // This one only happens if it's saved. The closure returns false to refuse it.
  pub fn change_if_saved(make_change: pure fn(edit Drawer) -> Bool) -> Outcome {
    if catch_up() { return :overtaken }
    var next = copy @drawer
    if not make_change(edit next) { return :refused }
    if save_claims(next) { :saved } else { :no_room }
  }

  // A number that isn't saved could be given again, so nobody may see it.
  pub fn send(id: Int, today: Date) -> Outcome {
    @numbers_slot.read_again()
    (spare, current) = (copy @numbers_slot.value, copy @details)
    outcome = change_if_saved(it => it.send(id, today, spare, current) is not none)
    if outcome == :saved {
      save_spare(@drawer.find(id)?.sent?.stamp.number else panic("the claim has just been sent"))
    }

    outcome
  }

  // Returns false if the browser couldn't save them. If it could, it may have room for unsaved
  // claims too.
  pub fn save_details(next: Details) -> Bool {
    if not Storage.set(main_area, details_key, json.encode(next)) { return false }
    _ = catch_up()
    if @has_unsaved { _ = save_claims(copy @drawer) }
    true
  }

  fn save_claims(next: Drawer) -> Bool {
    if next != @saved {
      // Damaged text is never overwritten until it has been put aside.
      if @are_claims_unreadable and not Storage.set(main_area, "{claims_key}.unread", @text) {
        return false
      }

      written = json.encode(next)
      if not Storage.set(main_area, claims_key, written) { return false }
      (@text, @found) = (written, next)
    }

    @unsaved = none
    true
  }

  // The spare record is for when the claims are damaged, or a crash has taken their last save. If
  // there's no room for it, the number is still on record with the claims.
  fn save_spare(given: Number) {
    var numbers = copy @numbers_slot.value
    numbers.note(given)
    _ = Storage.set(spare_area, numbers_key, json.encode(numbers))
  }
}
