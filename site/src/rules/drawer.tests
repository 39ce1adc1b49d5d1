import ./helpers { day }
import ./state { owed }
import ./statement { Sheet }

// The pump alone comes to €384.60, the thermostat alone to €188.90, and both to €468.50.
type Work = pump | thermostat | both

table Plate | typed: Str  | car: Int {
  plain     | "K-MS 2041" | 1
  squeezed  | "k ms2041"  | 1
  other     | "K-MS 2042" | 2
}

// Parts are fitted, fail and are replaced on a few days in November, so that they often meet or
// overlap.
type Few = Int where 0 <= it <= 2
data Typed { plate: Plate, work: Work, fitted: Few, days_working: Few, days_waiting: Few }

fn Typed.failed(self) -> Int { @fitted + @days_working }
fn Typed.repaired(self) -> Int { @failed() + @days_waiting }

fn Typed.form(self) -> Form {
  var form = Form { ..Example.shared_work.form(), job_card: "B-1", plate: @plate.typed }
  form.repaired_on = day("2026-11-1{@repaired()}")
  for edit entry in form.entries {
    (entry.fitted_on, entry.fitted_km) = (some(day("2026-11-1{@fitted}")), "152,900")
    entry.failed_on = day("2026-11-1{@failed()}")
  }

  if @work != :both {
    _ = form.entries.remove(if @work == :pump { 1 } else { 0 })
  }

  form
}

table Amount | cents: Int {
  zero       | 0
  one_cent   | 1
  thermostat | 188_90
  pump       | 384_60
  too_much   | 468_51
}

table Saved | lines: Str {
  blank     | ""
  number    | "Customer number: 0047"
  iban      | "IBAN: DE02 1203 0000 0000 2020 51"
  both      | "Customer number: 5555, IBAN: DE89 3704 0044 0532 0130 00"
}

table details_for(saved: Saved) -> Details {
  :blank  => Details {}
  :number => Details { customer_number: "0047" }
  :iban   => Details { iban: "DE02120300000000202051" }
  :both   => Details { customer_number: "5555", iban: "DE89370400440532013000" }
}

// What a statement has between the garage's name and the six facts of the visit.
fn details_on(sheet: Sheet) -> Text {
  sheet.facts[1..sheet.facts.size - 6].map(fact => "{fact.label}: {fact.value}").join(", ")
}

// A removal or a write-off may have been agreed to for an amount that's out of date. With none, it
// was for the amount that's there.
type Action =
  | retype(Few, Typed)
  | delete(Few)
  | undo(Few)
  | send(Few, Saved)
  | withdraw(Few)
  | record(Few, Few, Amount)
  | remove_note(Few, Few, Amount?)
  | write_off(Few, Amount?)
  | take_back(Few)

// The model's claim. Its serial is that of its latest sending.
data Row {
  typed: Typed,
  is_kept: Bool = true,
  is_sent: Bool = false,
  serial: Int = 0,
  sent_with: Saved = :blank,
  accepted: (Bool, Bool) = (false, false),
  notes: List<(Int, Int)> = [],
  written_off: Int = 0,
}

table cents_for(pump_and_thermostat: (Bool, Bool)) -> Int {
  (true, true)   => 468_50
  (true, false)  => 384_60
  (false, true)  => 188_90
  (false, false) => 0
}

fn Row.outstanding(self) -> Int {
  if @is_sent {
    cents_for(@accepted) - @notes.sum(note => note.1) - @written_off
  } else {
    0
  }
}

// Whether an unsent claim's pump and thermostat are paid.
fn payable(place: Size, rows: [Row]) -> (Bool, Bool) {
  own = rows[place].typed
  var pump = own.work != :thermostat, thermostat = own.work != :pump
  for i, row in rows {
    other = row.typed
    if i == place or not row.is_kept or other.plate.car != own.plate.car { continue }
    if other.repaired() == own.repaired() and (row.is_sent or i < place) { return (false, false) }
    were_on_together = own.fitted < other.repaired() and other.fitted < own.repaired()
    have_same_days = own.fitted == other.fitted and own.failed() == other.failed()
    if row.is_sent and (were_on_together or have_same_days) {
      pump = pump and not row.accepted.0
      thermostat = thermostat and not row.accepted.1
    }
  }

  (pump, thermostat)
}

fn act_on_model(edit rows: List<Row>, action: Action) {
  match action {
    :retype(i, typed) => if rows[i].is_kept and not rows[i].is_sent { rows[i].typed = typed }
    :delete(i) => if not rows[i].is_sent { rows[i].is_kept = false }
    :undo(i) => rows[i].is_kept = true
    :send(i, sent_with) => if rows[i].is_kept
        and not rows[i].is_sent
        and cents_for(payable(i, rows)) > 0 {
      serial = (rows.map(row => row.serial).max() else 0) + 1
      rows[i] = Row {
        typed: rows[i].typed,
        is_sent: true,
        serial,
        sent_with,
        accepted: payable(i, rows),
      }
    }
    :withdraw(i) => if rows[i].notes.is_empty() and rows[i].written_off == 0 {
      rows[i].is_sent = false
    }
    :record(i, note, amount) => if 0 < amount.cents <= rows[i].outstanding() {
      if rows[i].notes.all(other => other.0 != note) { rows[i].notes.push((note, amount.cents)) }
    }
    :remove_note(i, note, amount) =>
      rows[i].notes.retain(other => other != (note, amount?.cents else other.1))
    :write_off(i, amount) => if amount is none or amount?.cents == rows[i].outstanding() {
      rows[i].written_off += rows[i].outstanding()
    }
    :take_back(i) => rows[i].written_off = 0
  }
}

const today = day("2027-03-01")

fn agreed(amount: Amount?, there: Euros?) -> Euros {
  if amount is some(named) { Euros.units(named.cents) } else { there else 0 }
}

fn act(edit drawer: Drawer, edit deleted: Map<Int, Filed>, action: Action, numbers: [Number]) {
  match action {
    :retype(i, typed) => _ = drawer.change(i + 1, form => form = typed.form())
    :delete(i) => if drawer.remove(i + 1) is some(filed) { deleted[i] = filed }
    :undo(i) => if deleted.get(i) is some(filed) { drawer.put_back(filed) }
    :send(i, saved) => _ = drawer.send(i + 1, today, Numbers(), details_for(saved))
    :withdraw(i) => _ = drawer.withdraw(numbers[i])
    :record(i, note, amount) => {
      typed = TypedNote { number: "G-{note}", dated: today, amount: "{Euros.units(amount.cents)}" }
      _ = drawer.record(numbers[i], typed, today)
    }
    :remove_note(i, note, amount) => {
      there = drawer.find(i + 1)?.sent?.notes.first_where(it => it.number == "G-{note}")?.amount
      _ = drawer.remove_note(numbers[i], "G-{note}", agreed(amount, there))
    }
    :write_off(i, amount) => {
      there = drawer.find(i + 1)?.sent?.outstanding()
      _ = drawer.write_off(numbers[i], agreed(amount, there))
    }
    :take_back(i) => drawer.take_back_write_off(numbers[i])
  }
}

test "whatever is done to three claims, they agree with a plain model" (
  started: [Typed; 3],
  actions: List<Action>,
) {
  var drawer = Drawer.holding(started[0].form()), deleted = Map<Int, Filed>()
  for typed in started[1..] { _ = drawer.file(typed.form()) }
  var rows = started.map(typed => Row { typed })

  // Each is tried at the start and the end, so that most runs have sent claims to compare with.
  send_all: List<Action> = [:send(2, :both), :send(0, :blank), :send(1, :iban)]
  for action in send_all + actions + send_all {
    act(edit drawer, edit deleted, action, rows.map(row => Number {
      year: 2027,
      serial: row.serial,
    }))

    act_on_model(edit rows, action)

    expect drawer.files.size == rows.count(row => row.is_kept)
    expect owed(drawer.files, today).outstanding.units == rows.sum(row => row.outstanding())
    for filed in drawer.files {
      row = rows[filed.id - 1]
      expect filed.form == row.typed.form() and (filed.sent is not none) == row.is_sent
      if filed.sent is some(sent) {
        expect (
          sent.stamp.number.serial,
          sent.sheet.due.units,
          sent.outstanding().units,
          sent.written_off.units,
        ) == (row.serial, cents_for(row.accepted), row.outstanding(), row.written_off)
        expect details_on(sent.sheet) == row.sent_with.lines
      } else {
        due = Visits(drawer.files).review(filed, today).settlement.total().due()
        expect due.units == cents_for(payable(filed.id - 1, rows))
      }
    }
  }
}

test "whenever a part was fitted and failed, no repair date gets it paid a second time" {
  (fitted, days_working) = (1, each(0, 1, 2))
  sent = Typed { plate: :plain, work: :both, fitted, days_working, days_waiting: each(0, 1, 2) }
  again = Typed { ..sent, work: each(Work.all), days_waiting: each(0, 1, 2) }
  var drawer = Drawer.holding(sent.form())
  expect drawer.send(1, today, Numbers(), Details {}) is not none
  expect drawer.send(drawer.file(again.form()), today, Numbers(), Details {}) is none
}

// A second, smaller model is for starting claims, since the one above always has three.
type Place = Int where 0 <= it <= 3
type Filing = start | delete(Place) | undo(Place) | retype(Place)

// The model has a card for every claim that was ever started, and never removes one.
data Card { id: Int, job_card: Text, is_kept: Bool = true }

test "no claim is lost, doubled or mixed up with another" (filings: List<Filing>) {
  var drawer = Drawer {}, model = List<Card>(), deleted = List<Filed>()
  for turn, filing in filings {
    job_card = "card {turn}"
    match filing {
      :start => {
        id = drawer.file(Form { job_card })
        expect model.all(card => card.id != id)
        model.push(Card { id, job_card })
      }
      :delete(place) => if edit model.get(place) is some(card) {
        removed = drawer.remove(card.id)
        expect (removed is not none) == card.is_kept
        if removed is some(filed) { deleted.push(filed) }
        card.is_kept = false
      }
      :undo(place) => if deleted.get(place) is some(filed) {
        drawer.put_back(filed)
        for edit card in model {
          if card.id == filed.id and not card.is_kept {
            card = Card { id: filed.id, job_card: filed.form.job_card }
          }
        }
      }
      :retype(place) => if edit model.get(place) is some(card) {
        expect drawer.change(card.id, form => form.job_card = job_card) == card.is_kept
        card.job_card = job_card
      }
    }

    expect drawer.files.map(filed => Card { id: filed.id, job_card: filed.form.job_card })
      == model.filter(card => card.is_kept)
  }
}

test "a new claim gets the garage of the newest one that names a real garage" {
  var drawer = Drawer {}
  for garage in ["Auto Lenz", "Auto Berg", " "] { _ = drawer.file(Form { garage }) }
  _ = drawer.file(Example.big_job.form())
  expect drawer.own_garage() == "Auto Berg"
}
