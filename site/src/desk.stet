// The page's state: the saved claims, and which of them is open. Each change is saved as it's made.
import locale
import storage
import time
import ./rules/drawer { Drawer }
import ./rules/examples { Example }
import ./rules/form { Form }

live store = storage.slot("claims", Drawer.holding(Example.shared_work.form()))

// Each tab can have a different claim open.
pub var open_id = @store.value.last_opened
pub var today = local_today()

pub live open_form = @store.value.find(@open_id)

fn local_today() -> time.Date { locale.local_date(Clock.now()) else time.date(Clock.now()) }

// A workshop's computer stays on overnight, and mustn't then take today for the future.
task follow_the_date {
  loop {
    await sleep(1m)
    @today = local_today()
  }
}

pub fn change(make_change: pure fn(edit Form)) {
  id = @open_id
  @store.change(drawer => drawer.change(id, make_change))
}
