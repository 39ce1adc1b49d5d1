// The claim form: the visit and its repairs, with what they come to.
import icons { Icon }
import ../desk
import ../rules/form { Form }
import ../rules/labor_sheet { accepted, labor_sheet }
import ../rules/review { Review }
import ../rules/words
import ./field { field_id }
import ./labor { LaborTable }
import ./repair { RepairPanel }
import ./summary { Summary }
import ./visit { VisitPanel }

pub view Editor(form: Form, review: Review) {
  fn add_repair() {
    desk.add_entry()
    if desk.open_form?.entries.last() is some(entry) { Window.focus(field_id(:old_part, entry.id)) }
  }

  <p class="intro">
    <strong>"A part that you fitted has failed. "</strong>
    "Enter the repair, and see what the distributor will pay, with a reason for each reduction."
  </p>
  <div class="editor">
    <div class="sheets" tabindex="-1">
      <VisitPanel form={form} gaps={review.gaps} earlier_claim={review.earlier_claim}/>
      for index, entry in form.entries {
        // allow(old-index): the number is only shown, and the handlers go by the entry's id.
        <RepairPanel
          entry={entry}
          number={index + 1}
          gaps={review.entry_gaps[index]}
          ruling={review.settlement.rulings[index]}
          car={review.car}
          is_later_claim={review.earlier_claim is not none}
        />
      }
      <button class="add" on.click={add_repair()}>
        <Icon name={icons.plus}/>
        if form.entries.is_empty() { "Add a repair" } else { "Add another repair from this visit" }
      </button>
      if not accepted(review.settlement).is_empty() {
        <section class="panel" aria-label="Labor">
          <header><h2>"Labor, step by step"</h2></header>
          <p class="muted">
            "Each repair's booked time is matched to its standard steps. A step that repairs share is paid once."
          </p>
          <LaborTable labor={labor_sheet(review.settlement)}/>
        </section>
      }
    </div>
    <Summary form={form} review={review}>
      <button class="primary" on.click={desk.show(:statement)}>
        "See the statement" <Icon name={icons.arrow_right}/>
      </button>
    </Summary>
  </div>

  // In a narrow window the summary comes last, so its total is kept in sight here.
  <button class="running-total plain" on.click={Window.scroll_into_view("summary")}>
    <strong>{words.euros(review.settlement.total().due())}</strong>
    <span>"of {words.euros(review.settlement.total().asked())}"</span>
    <span class="more">"Summary" <Icon name={icons.arrow_down}/></span>
  </button>
}
