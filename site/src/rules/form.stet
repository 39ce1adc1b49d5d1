// A claim as the mechanic has typed it so far. Numbers stay as text, so that a half-typed one is
// kept.
import json { Json }
import time { Date }
import ./cars { Engine, Model }
import ./steps { Step }

pub data Form {
  garage: Text = "",
  job_card: Text = "",
  repaired_on: Date? = none,
  plate: Text = "",
  model: Model? = none,
  engine: Engine? = none,
  built_on: Date? = none,
  entries: List<Entry> = [],
  next_id: Int = 1,
}

// What has been typed about one repair.
pub data Entry {
  key id: Int,
  old_part: Text = "",
  new_part: Text = "",
  fault: Text = "",
  fitted_on: Date? = none,
  fitted_km: Text = "",
  failed_on: Date? = none,
  failed_km: Text = "",
  // If this is blank, the standard time is claimed.
  minutes: Text = "",
  skipped: List<Step> = [],
}

pub Form is Json

// Parts that are replaced on one visit usually failed together, so a new entry starts from the
// last.
pub fn Form.add_entry(edit self) {
  last = copy (@entries.last() else Entry { id: 0 })
  @entries.push(Entry { id: @next_id, failed_on: last.failed_on, failed_km: last.failed_km })
  @next_id += 1
}

pub fn Form.change_entry(edit self, id: Int, make_change: pure fn(edit Entry)) {
  index = @entries.find_where(entry => entry.id == id) else return
  make_change(edit @entries[index])
}

// Ids are given out in order, so sorting by them puts an entry back where it was.
pub fn Form.put_back(edit self, entry: Entry) {
  if @entries.any(other => other.id == entry.id) { return }
  @entries.push(entry)
  @entries.sort_by(it => it.id)
}

pub fn Form.choose_model(edit self, model: Model?) {
  @model = model
  if model is some(chosen) and @engine is some(engine) and not chosen.engines().has(engine) {
    @engine = none
  }
}

pub fn Entry.set_done(edit self, step: Step, is_done: Bool) {
  @skipped.retain(other => other != step)
  if not is_done { @skipped.push(step) }
}

test "changing the model keeps the engine only if the new model has it" {
  var form = Form { model: :kranich, engine: :d20 }
  form.choose_model(:dachs)
  expect form.engine == :d20
  form.choose_model(:lerche)
  expect form.engine is none
}

test "a removed repair comes back once and in its place, though another was added meanwhile" {
  var form = Form {}
  for _ in 0..2 { form.add_entry() }
  removed = form.entries.remove(1)
  form.add_entry()
  form.change_entry(3, entry => entry.fault = "Added later")
  for _ in 0..2 { form.put_back(removed) }
  expect form.entries.map(entry => (entry.id, entry.fault))
    == [(1, ""), (2, ""), (3, "Added later")]
}
