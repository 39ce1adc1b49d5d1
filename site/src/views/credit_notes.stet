// Falkenrath's credit notes for a sent claim, and the form that records another.
import fields
import icons { Icon }
import extra/data_table
import ../desk
import ../rules/sent { Sent, TypedNote }
import ../rules/words
import ./field { DateField, TextField }

data Row { number: Text, dated: Text, amount: Text }
Row is fields.Fields

pub view CreditNotes(sent: Sent) {
  live columns = [
    data_table.column("number", "Credit note", sortable: false, cell_class: "wrap"),
    data_table.column("dated", "Date", sortable: false),
    data_table.column("amount", "Amount", sortable: false, numeric: true),
    data_table.actions_column("Remove"),
  ]
  live rows = sent.notes.map(note => Row {
    number: note.number,
    dated: words.date(note.dated),
    amount: words.euros(note.amount),
  })

  live one_page = data_table.Query { page_size: @rows.size }
  live table = data_table.table(@rows, row => row.number, @columns, @one_page)

  fn remove(number: Str) {
    note = sent.notes.first_where(it => it.number == number) else panic("each row is a note's")
    desk.remove_note(sent.stamp.number, note.number, note.amount)
  }

  <data_table.Table table={@table} label="Credit notes" class="notes">
    view cell(row, field) {
      if field == "actions" {
        <button
          class="ghost icon small"
          aria-label="Remove {row.number}"
          on.click={remove(row.number)}
        >
          <Icon name={icons.trash_2}/>
        </button>
      } else {
        "{@table.cell_text(row, field)}"
      }
    }
  </data_table.Table>
}

pub view NewNote(sent: Sent) {
  var typed = TypedNote { dated: desk.today }

  // A blank field isn't a mistake until the note has been tried.
  var was_turned_down = false
  live gaps = if @was_turned_down { sent.mistakes_in(@typed, desk.today) } else { [] }

  fn record() {
    @was_turned_down = not desk.record(sent.stamp.number, @typed)
    if not @was_turned_down { @typed = TypedNote { dated: desk.today } }
  }

  <form aria-label="New credit note" novalidate on.submit={record()}>
    <TextField
      field={:note_number}
      gaps={@gaps}
      text={@typed.number}
      on.type={@typed.number = value}
    />
    <DateField field={:note_date} gaps={@gaps} date={@typed.dated} on.pick={@typed.dated = value}/>
    <TextField
      field={:note_amount}
      gaps={@gaps}
      text={@typed.amount}
      unit="€"
      inputmode="decimal"
      on.type={@typed.amount = value}
    />
    <button>"Record credit note"</button>
  </form>
}
