// All the claims that are kept in this browser.
import json { Json }
import ./form { Form }

pub data Filed { key id: Int, form: Form }

pub data Drawer { files: List<Filed> = [], next_id: Int = 1, last_opened: Int = 1 }
pub Drawer is Json

pub fn Drawer.holding(form: Form) -> Drawer {
  Drawer { files: [Filed { id: 1, form }], next_id: 2 }
}

pub fn Drawer.find(self, id: Int) -> Form? { @files.first_where(filed => filed.id == id)?.form }

// Another tab may have deleted the claim, and then there's nothing to change.
pub fn Drawer.change(edit self, id: Int, make_change: pure fn(edit Form)) {
  index = @files.find_where(filed => filed.id == id) else return
  make_change(edit @files[index].form)
}
