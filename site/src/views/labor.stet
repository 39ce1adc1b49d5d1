// A table of the visit's steps, which shows under which repair each one is paid.
import fields
import extra/data_table
import ../rules/labor_sheet { LaborSheet, Share }

// The last row has no place among the steps, and holds the totals.
data Row { place: Size?, label: Text, standard: Int }
Row is fields.Fields

fn rows_of(labor: LaborSheet) -> List<Row> {
  steps = labor.steps
  List.filled_by(steps.size, i => Row {
    place: i,
    label: steps[i].label,
    standard: steps[i].standard,
  }) + [Row { place: none, label: "Total", standard: labor.standard }]
}

fn columns_of(labor: LaborSheet) -> List<data_table.Column> {
  [
    data_table.column("label", "Step", sortable: false, cell_class: "wrap"),
    data_table.column("standard", "Standard", sortable: false),
  ] + labor.payees.map(payee => data_table.column(payee.part, payee.part, has_data: false))
}

pub view LaborTable(labor: LaborSheet) {
  live table = data_table.table(rows_of(labor), row => row.label, columns_of(labor))

  <data_table.Table table={@table} label="Labor steps" cards={false} class="labor">
    view cell(row, field) {
      step = row.place.map(place => labor.steps[place])
      if field == "label" {
        <span class.total={step is none}>{row.label}</span>
        if step?.is_shared == true { " " <span class="badge warning">"shared"</span> }
      } else if field == "standard" {
        <span class.total={step is none}>"{row.standard} min"</span>
      } else if labor.payees.find_where(payee => payee.part == field) is some(column) {
        if step is some(it) {
          <Paid share={it.shares[column]} standard={it.standard}/>
        } else {
          <span class="total">"{labor.payees[column].allowed} min"</span>
        }
      }
    }
  </data_table.Table>
}

view Paid(share: Share, standard: Int) {
  match share {
    :not_done => ""
    :paid(minutes) => <span class="share">
      <i style.width="{minutes * 2}px"></i>"{minutes} min"
    </span>
    :paid_elsewhere => <span class="share twice">
      <i style.width="{standard * 2}px"></i>"already paid"
    </span>
    :not_booked => <span class="share muted">"not booked"</span>
  }
}
