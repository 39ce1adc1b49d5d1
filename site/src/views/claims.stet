// Every claim that's saved in this browser.
import fields
import icons { Icon }
import time { Date }
import unicode
import extra/data_table { DataTable }
import ../desk
import ../rules/catalog { Euros, find_part }
import ../rules/drawer { Filed }
import ../rules/state { State, owed, state_of_sent, state_of_unsent }
import ../rules/visits { Visits }
import ../rules/words
import ./state_badge { StateBadge }

// The table sorts an amount or a state by its value, and its search needs the text that's drawn.
data Row {
  id: Int,
  plate: Text,
  repairs: Text,
  job_card: Text,
  repaired_on: Date?,
  state: State,
  state_text: Text,
  claimed: Euros,
  claimed_text: Text,
  due: Euros,
  due_text: Text,
  number: Text,
  sent_on: Date?,
  outstanding: Euros?,
  outstanding_text: Text,
}

Row is fields.Fields

// A sent claim isn't reviewed again, so it keeps the figures that it was sent with.
fn row_of(filed: Filed, visits: Visits, today: Date) -> Row {
  if filed.sent is some(sent) {
    return row_with(filed, state_of_sent(sent, today), sent.sheet.asked, sent.sheet.due)
  }

  reviewed = visits.review(filed, today)
  total = reviewed.settlement.total()
  row_with(filed, state_of_unsent(reviewed), total.asked(), total.due())
}

fn row_with(filed: Filed, state: State, claimed: Euros, due: Euros) -> Row {
  form = filed.form
  outstanding = filed.sent?.outstanding()
  Row {
    id: filed.id,
    plate: if form.plate.is_blank() { "No registration" } else { unicode.upper(form.plate.trim()) },
    repairs: form.entries
      .filter_map(entry => find_part(entry.old_part))
      .map(part => Text(part.kind.label))
      .join(", "),
    job_card: form.job_card,
    repaired_on: form.repaired_on,
    state,
    state_text: state.label,
    claimed,
    claimed_text: words.euros(claimed),
    due,
    due_text: words.euros(due),
    number: filed.sent?.stamp.number.label() else "",
    sent_on: filed.sent?.stamp.sent_on,
    outstanding,
    outstanding_text: outstanding.map(words.euros) else "",
  }
}

pub view Claims() {
  live columns = [
    data_table.column("plate", "Vehicle"),
    data_table.column("repairs", "Repairs", cell_class: "wrap"),
    data_table.column("job_card", "Job card", cell_class: "job-card"),
    data_table.column("repaired_on", "Repair date"),
    data_table.column("state", "State", also_shows: ["state_text"]),
    data_table.column("claimed", "Claimed", also_shows: ["claimed_text"]),
    data_table.column("due", "Allowed", also_shows: ["due_text"]),
    data_table.column("number", "Number", cell_class: "claim-number"),
    data_table.column("sent_on", "Sent on"),
    data_table.column("outstanding", "Outstanding", also_shows: ["outstanding_text"]),
    data_table.actions_column("Delete"),
  ]
  live rows = desk.files.reversed().map(filed => row_of(filed, desk.visits, desk.today))
  live table = data_table.table(@rows, row => "{row.id}", @columns)
  live total = owed(desk.files, desk.today)

  <section class="panel claims" aria-label="All claims">
    <header>
      <h2>"All claims"</h2>
      <p class="muted">"They're kept in this browser, and the page transmits nothing."</p>
    </header>
    <dl class="stats">
      <div><dt>"Outstanding"</dt><dd>{words.euros(@total.outstanding)}</dd></div>
      <div>
        <dt>"Of that, overdue"</dt>
        <dd class.late={@total.overdue > 0}>{words.euros(@total.overdue)}</dd>
      </div>
    </dl>
    <DataTable
      table={@table}
      label="Claims"
      empty="There are no claims yet. Start a new one, or open an example."
    >
      view cell(row, field) { <Cell row={row} field={field}/> }
    </DataTable>
  </section>
}

view Cell(row: Row, field: Str) {
  match field {
    "plate" => <button class="link code" aria-label="Open {row.plate}" on.click={desk.open(row.id)}>
      {row.plate}
    </button>
    "repairs" => "{row.repairs}"
    "job_card" => "{row.job_card}"
    "repaired_on" => if row.repaired_on is some(day) { "{words.date(day)}" }
    "state" => <StateBadge state={row.state}/>
    "claimed" => "{row.claimed_text}"
    "due" => <strong>{row.due_text}</strong>
    "number" => "{row.number}"
    "sent_on" => if row.sent_on is some(day) { "{words.date(day)}" }
    "outstanding" => "{row.outstanding_text}"
    else => if row.sent_on is none { <Delete row={row}/> }
  }
}

view Delete(row: Row) {
  <button class="ghost icon small" aria-label="Delete {row.plate}" on.click={desk.delete(row.id)}>
    <Icon name={icons.trash_2}/>
  </button>
}
