// The finished claim, laid out as a sheet of paper.
import icons { Icon }
import extra/data_table
import widgets/toasts
import ../desk
import ../rules/statement { Line, Paragraph, Sheet, Stamp, as_text, visit_has_a_claim }
import ../rules/words
import ./cuts { Cuts }
import ./labor { LaborTable }
import ./prose { Prose }

action copy_text(text: Text) {
  skip if running

  if await Clipboard.write(text) {
    toasts.show("The claim was copied.", kind: :success)
  } else {
    toasts.show("This browser wouldn't copy it.", kind: :error)
  }
}

// The children go above the paper, and aren't printed.
pub view Statement(sheet: Sheet, stamp: Stamp? = none, children: view()) {
  <div class="tools">
    if stamp is none {
      <button class="ghost" on.click={desk.show(:editor)}>
        <Icon name={icons.arrow_left}/>"Back to the form"
      </button>
    }
    <button class="end" on.click={copy_text(as_text(sheet, stamp: stamp))}>
      <Icon name={icons.copy_icon}/>"Copy as text"
    </button>
    <button class="primary" on.click={Window.print()}><Icon name={icons.printer}/>"Print"</button>
  </div>
  <div class="beside">children()</div>
  <article class="paper">
    <header>
      <div>
        <p class="eyebrow" lang="de">"Garantieantrag"</p>
        <h2>"Warranty claim"</h2>
        <p class="muted">"To Falkenrath Autoteile GmbH, Remscheid"</p>
        if stamp is some(it) {
          <ul class="stamp">
            for fact in it.facts() { <li>"{fact.label}: " <strong>{fact.value}</strong></li> }
          </ul>
        }
      </div>
      <div class="due">
        <p class="eyebrow">"Amount due"</p>
        <p class="amount">{words.euros(sheet.due)}</p>
        <p class="muted">"Before VAT. Time allowed: {words.hours(sheet.minutes_allowed)}"</p>
      </div>
    </header>
    if sheet.draft == :later_claim {
      <p class="alert warning">"This is a draft. {visit_has_a_claim}"</p>
    } else if sheet.draft == :incomplete {
      <p class="alert warning">
        "This is a draft. The form isn't complete, so these figures may change."
      </p>
    }
    <dl>
      for fact in sheet.facts {
        <div class.garage={fact.is_about_the_garage()}>
          <dt>{fact.label}</dt><dd>{fact.value}</dd>
        </div>
      }
    </dl>
    <Repairs repairs={sheet.repairs}/>
    <Workings sheet={sheet}/>
    <footer><span>"Place and date"</span><span>"Signature and stamp"</span></footer>
  </article>
}

view Repairs(repairs: [Paragraph]) {
  <section class="repairs">
    <h3>"Repairs"</h3>
    for repair in repairs {
      <div>
        <h4>{repair.heading}</h4>
        if repair.history is some(text) { <p><Prose text={text}/></p> }
      </div>
    }
    if repairs.is_empty() { <p class="muted">"No repair has been entered."</p> }
  </section>
}

view Workings(sheet: Sheet) {
  <section><h3>"Parts and labor"</h3><Amounts lines={sheet.lines}/></section>
  if not sheet.cuts.is_empty() {
    <section><h3>"Reductions, and why"</h3><Cuts cuts={sheet.cuts}/></section>
  }
  if not sheet.labor.payees.is_empty() {
    <section><h3>"Allowed time, step by step"</h3><LaborTable labor={sheet.labor}/></section>
  }
}

view Amounts(lines: List<Line>) {
  live columns = [
    data_table.column("item", "Item", sortable: false, width: 260),
    data_table.column("booked", "Booked", sortable: false, numeric: true),
    data_table.column("allowed", "Allowed", sortable: false, numeric: true),
    data_table.column("claimed", "Claimed", sortable: false, numeric: true),
    data_table.column("paid", "Payable", sortable: false, numeric: true),
  ]
  live one_page = data_table.Query { page_size: lines.size }
  live table = data_table.table(lines, line => line.item, @columns, @one_page)

  <data_table.Table table={@table} label="Parts and labor" class="amounts">
    view cell(line, field) {
      text = @table.cell_text(line, field)
      <span class.total={line.is_total()} class.blank={text.is_empty()}>
        <Prose text={text}/>
      </span>
    }
  </data_table.Table>
}
