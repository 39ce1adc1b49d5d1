// The claim form: the visit and its repairs, with what they come to.
import icons { Icon }
import ../desk
import ../rules/form { Form }
import ../rules/review { Review }
import ./field { field_id }
import ./repair { RepairPanel }
import ./summary { Summary }
import ./visit { VisitPanel }

pub view Editor(form: Form, review: Review) {
  fn add_repair() {
    desk.add_entry()
    if desk.open_form?.entries.last() is some(entry) { Window.focus(field_id(:old_part, entry.id)) }
  }

  <div class="editor">
    <div class="sheets" tabindex="-1">
      <VisitPanel form={form} gaps={review.gaps}/>
      for index, entry in form.entries {
        <RepairPanel entry={entry} index={index} review={review}/>
      }
      <button class="add" on.click={add_repair()}>
        <Icon name={icons.plus}/>
        if form.entries.is_empty() { "Add a repair" } else { "Add another repair from this visit" }
      </button>
    </div>
    <Summary form={form} review={review}></Summary>
  </div>
}
