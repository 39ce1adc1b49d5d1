// Keeps the claims in the browser's storage, and knows whether what this tab shows is saved. This
// isn't a `storage.slot`, since one whose save has failed can't be made to drop what it holds, and
// stops following the other tabs.
import json
import storage
import ./rules/drawer { Drawer }
import ./rules/examples { Example }

const key = "claims"

// A change is refused if the rules or another tab's save stand in its way.
pub type Outcome = done | refused | not_saved

fn drawer_in(text: Text?) -> Drawer? { json.try_decode<Drawer>(try text) }

// `on.drop` runs when unsaved changes give way to another tab's save. It gets what was saved before
// them.
pub helper saved_claims(on.drop: Drawer) {
  var text = Storage.get(:local, key)
  var found = drawer_in(@text)
  var unsaved: Drawer? = none

  live other_tabs = storage.watch(key, on.outside_change: _ = catch_up())
  live saved = @found else Drawer.holding(Example.shared_work.form())
  pub live value = @unsaved else @saved
  pub live has_unsaved = @unsaved is not none
  pub live is_unreadable = @text is not none and @found is none

  // Takes what another tab has saved, which a frozen tab may not have heard of. Returns true if
  // unsaved changes were dropped for it.
  pub fn catch_up() -> Bool {
    latest = Storage.get(:local, key)
    if latest == @text { return false }

    dropped_from = if @has_unsaved { some(copy @saved) } else { none }
    (@text, @found, @unsaved) = (latest, drawer_in(latest), none)
    on.drop(dropped_from else return false)
    true
  }

  // A change that can't be saved stays in this tab. Returns none if it wasn't made, because it was
  // meant for unsaved changes that have just been dropped.
  pub fn change<R: Owned>(make_change: pure fn(edit Drawer) -> R) -> R? {
    if catch_up() { return none }
    var next = copy @value
    answer = make_change(edit next)
    if not save(next) {
      @unsaved = if next.has_same_claims(@saved) { none } else { next }
    }

    answer
  }

  // This one only happens if it's saved. The closure returns false to refuse it.
  pub fn change_if_saved(make_change: pure fn(edit Drawer) -> Bool) -> Outcome {
    if catch_up() { return :refused }
    var next = copy @value
    if not make_change(edit next) { return :refused }
    if save(next) { :done } else { :not_saved }
  }

  fn save(next: Drawer) -> Bool {
    if next != @saved {
      // Damaged text is never overwritten until it has been put aside.
      if @is_unreadable and not Storage.set(:local, "{key}.unread", @text) { return false }
      written = json.encode(next)
      if not Storage.set(:local, key, written) { return false }
      (@text, @found) = (written, next)
    }

    @unsaved = none
    true
  }
}
