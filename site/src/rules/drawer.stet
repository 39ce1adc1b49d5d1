// All the claims that are kept in this browser.
import json { Json }
import ./examples { Example }
import ./form { Form }

pub data Filed { key id: Int, form: Form }

pub data Drawer { files: List<Filed> = [], next_id: Int = 1, last_opened: Int = 1 }
pub Drawer is Json

pub fn Drawer.holding(form: Form) -> Drawer {
  Drawer { files: [Filed { id: 1, form }], next_id: 2 }
}

pub fn Drawer.find(self, id: Int) -> Form? { @files.first_where(filed => filed.id == id)?.form }

// Returns false if the claim has been deleted, so that there's nothing to change.
pub fn Drawer.change(edit self, id: Int, make_change: pure fn(edit Form)) -> Bool {
  index = @files.find_where(filed => filed.id == id) else return false
  make_change(edit @files[index].form)
  true
}

// Files a form, and returns its id. If the newest claim is the caller's `own` and is just the same,
// as after a double click, that one is used. Another tab's isn't, since it may be about to fill it
// in.
pub fn Drawer.file(edit self, form: Form, own: [Int] = []) -> Int {
  claim own.has(result) or result == old @next_id

  // A visit's first claim is the one with the lowest id, so what's just been started has the
  // highest.
  claim result == @next_id - 1

  newest = @next_id - 1
  if own.has(newest) and @find(newest) == form { return newest }

  @files.push(Filed { id: @next_id, form })
  @next_id += 1
  @next_id - 1
}

pub fn Drawer.remove(edit self, id: Int) -> Filed? {
  @files.remove(try @files.find_where(filed => filed.id == id))
}

pub fn Drawer.put_back(edit self, filed: Filed) {
  if @find(filed.id) is not none { return }
  @files.push(filed)
  @files.sort_by(it => it.id)
}

// The garage on the newest claim that isn't one of the examples.
pub fn Drawer.own_garage(self) -> Text {
  for filed in reverse @files {
    garage = filed.form.garage
    is_example = Example.all.any(example => example.form().garage == garage)
    if not garage.is_blank() and not is_example { return garage }
  }

  ""
}
