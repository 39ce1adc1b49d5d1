type Place = Int where 0 <= it <= 3
type Action = start | delete(Place) | undo(Place) | retype(Place)

// The model has a row for every claim that was ever started, and never removes one.
data Row { id: Int, job_card: Text, is_kept: Bool = true }

test "no claim is lost, doubled or mixed up with another" (actions: List<Action>) {
  var drawer = Drawer {}, model = List<Row>(), deleted = List<Filed>()
  for turn, action in actions {
    job_card = "card {turn}"
    match action {
      :start => {
        id = drawer.file(Form { job_card })
        expect model.all(row => row.id != id)
        model.push(Row { id, job_card })
      }
      :delete(place) => if edit model.get(place) is some(row) {
        removed = drawer.remove(row.id)
        expect (removed is not none) == row.is_kept
        if removed is some(filed) { deleted.push(filed) }
        row.is_kept = false
      }
      :undo(place) => if deleted.get(place) is some(filed) {
        drawer.put_back(filed)
        for edit row in model {
          if row.id == filed.id and not row.is_kept {
            row = Row { id: filed.id, job_card: filed.form.job_card }
          }
        }
      }
      :retype(place) => if edit model.get(place) is some(row) {
        expect drawer.change(row.id, form => form.job_card = job_card) == row.is_kept
        row.job_card = job_card
      }
    }

    expect drawer.files.map(filed => Row { id: filed.id, job_card: filed.form.job_card })
      == model.filter(row => row.is_kept)
  }
}

test "a new claim gets the garage of the newest one that names a real garage" {
  var drawer = Drawer {}
  for garage in ["Auto Lenz", "Auto Berg", " "] { _ = drawer.file(Form { garage }) }
  _ = drawer.file(Example.big_job.form())
  expect drawer.own_garage() == "Auto Berg"
}
