// The finished claim, laid out as a sheet of paper.
import icons { Icon }
import extra/data_table
import widgets/toasts
import ../desk
import ../rules/form { Form }
import ../rules/labor_sheet { accepted }
import ../rules/reasons { reductions }
import ../rules/review { Review }
import ../rules/settlement { Settlement }
import ../rules/statement { as_text, heading, history, lines, visit_facts, visit_has_a_claim }
import ../rules/words
import ./cuts { Cuts }
import ./labor { LaborTable }
import ./prose { Prose }

action copy_text(text: Text) {
  skip if running

  if await Clipboard.write(text) {
    toasts.show("The claim was copied.", kind: :success)
  } else {
    toasts.show("This browser wouldn't copy it.", kind: :error)
  }
}

pub view Statement(form: Form, review: Review) {
  live visit = review.settlement

  <div class="tools">
    <button class="ghost" on.click={desk.show(:editor)}>
      <Icon name={icons.arrow_left}/>"Back to the form"
    </button>
    <button class="end" on.click={copy_text(as_text(form, review))}>
      <Icon name={icons.copy_icon}/>"Copy as text"
    </button>
    <button class="primary" on.click={Window.print()}><Icon name={icons.printer}/>"Print"</button>
  </div>
  <article class="paper">
    <header>
      <div>
        <p class="eyebrow" lang="de">"Garantieantrag"</p>
        <h2>"Warranty claim"</h2>
        <p class="muted">"To Falkenrath Autoteile GmbH, Remscheid"</p>
      </div>
      <div class="due">
        <p class="eyebrow">"Amount due"</p>
        <p class="amount">{words.euros(@visit.total().paid())}</p>
        <p class="muted">"Before VAT. Time allowed: {words.hours(@visit.total().allowed)}"</p>
      </div>
    </header>
    if review.earlier_claim is not none {
      <p class="alert warning">"This is a draft. {visit_has_a_claim}"</p>
    } else if not review.is_complete() {
      <p class="alert warning">
        "This is a draft. The form isn't complete, so these figures may change."
      </p>
    }
    <dl>
      for fact in visit_facts(form) { <div><dt>{fact.label}</dt><dd>{fact.value}</dd></div> }
    </dl>
    <Repairs form={form} review={review}/>
    <Workings visit={@visit}/>
    <footer><span>"Place and date"</span><span>"Signature and stamp"</span></footer>
  </article>
}

view Repairs(form: Form, review: Review) {
  <section class="repairs">
    <h3>"Repairs"</h3>
    for index, entry in form.entries {
      <div>
        <h4>{heading(index, review)}</h4>
        if history(entry, review.settlement.rulings[index]) is some(text) {
          <p><Prose text={text}/></p>
        }
      </div>
    }
    if form.entries.is_empty() { <p class="muted">"No repair has been entered."</p> }
  </section>
}

view Workings(visit: Settlement) {
  live cuts = reductions(visit)

  <section><h3>"Parts and labor"</h3><Amounts visit={visit}/></section>
  if not @cuts.is_empty() {
    <section><h3>"Reductions, and why"</h3><Cuts cuts={@cuts}/></section>
  }
  if not accepted(visit).is_empty() {
    <section><h3>"Allowed time, step by step"</h3><LaborTable visit={visit}/></section>
  }
}

view Amounts(visit: Settlement) {
  live columns = [
    data_table.column("item", "Item", sortable: false, width: 260),
    data_table.column("booked", "Booked", sortable: false, numeric: true),
    data_table.column("allowed", "Allowed", sortable: false, numeric: true),
    data_table.column("claimed", "Claimed", sortable: false, numeric: true),
    data_table.column("paid", "Payable", sortable: false, numeric: true),
  ]
  live rows = lines(visit)
  live one_page = data_table.Query { page_size: @rows.size }
  live table = data_table.table(@rows, line => line.item, @columns, @one_page)

  <data_table.Table table={@table} label="Parts and labor" class="amounts">
    view cell(line, field) {
      text = @table.cell_text(line, field)
      <span class.total={line.item == "Total"} class.blank={text.is_empty()}>
        <Prose text={text}/>
      </span>
    }
  </data_table.Table>
}
