// A table of the visit's steps, which shows under which repair each one is paid.
import fields
import extra/data_table
import ../rules/labor_sheet { accepted, share_of, steps_of, times_done }
import ../rules/settlement { Settlement }
import ../rules/steps { Step, standard_minutes }

// The last row has no step, and holds the totals.
data Row { step: Step?, label: Text, standard: Int }
Row is fields.Fields

fn rows_of(visit: Settlement) -> List<Row> {
  steps = steps_of(visit)
  steps.map(step => Row { step, label: step.label, standard: step.minutes })
    + [Row { step: none, label: "Total", standard: standard_minutes(steps) }]
}

fn columns_of(visit: Settlement) -> List<data_table.Column> {
  [
    data_table.column("label", "Step", sortable: false, cell_class: "wrap"),
    data_table.column("standard", "Standard", sortable: false),
  ] + accepted(visit).map(((_, kind)) => data_table.column(kind.name, kind.label, has_data: false))
}

pub view LaborTable(visit: Settlement) {
  live table = data_table.table(rows_of(visit), row => row.label, columns_of(visit))

  <data_table.Table table={@table} label="Labor steps" cards={false} class="labor">
    view cell(row, field) {
      if field == "label" {
        <span class.total={row.step is none}>{row.label}</span>
        if row.step is some(step) and times_done(visit, step) > 1 {
          " " <span class="badge warning">"shared"</span>
        }
      } else if field == "standard" {
        <span class.total={row.step is none}>"{row.standard} min"</span>
      } else if accepted(visit).first_where(((_, kind)) => kind.name == field) is some((index, _)) {
        <Paid visit={visit} index={index} step={row.step}/>
      }
    }
  </data_table.Table>
}

view Paid(visit: Settlement, index: Size, step: Step?) {
  if step is some(it) {
    match share_of(visit, index, it) {
      :not_done => ""
      :paid(minutes) => <span class="share">
        <i style.width="{minutes * 2}px"></i>"{minutes} min"
      </span>
      :paid_elsewhere => <span class="share twice">
        <i style.width="{it.minutes * 2}px"></i>"already paid"
      </span>
      :not_booked => <span class="share muted">"not booked"</span>
    }
  } else {
    <span class="total">"{visit.figures(index).allowed} min"</span>
  }
}
