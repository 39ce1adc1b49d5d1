// The form for the garage's customer number and IBAN.
import widgets/dialog
import widgets/toasts
import ../desk
import ./field { TextField }

pub view DetailsDialog(on.close) {
  var typed = desk.details.as_typed()
  var has_failed = false

  // What's half typed isn't a mistake until it has been tried.
  var was_tried = false
  live gaps = if @was_tried { @typed.mistakes() } else { [] }

  fn save() {
    (@was_tried, @has_failed) = (true, false)
    details = @typed.read() else return
    @has_failed = not desk.save_details(details)
    if @has_failed { return }
    toasts.show("The garage's details were saved.", kind: :success)
    on.close()
  }

  <dialog.Dialog aria-label="The garage's details" on.close={on.close()}>
    <h2>"Garage details"</h2>
    <p class="muted">
      "These go on your statements, and both are optional. A sent claim keeps the ones that it was sent with."
    </p>
    <form novalidate on.submit={save()}>
      if desk.are_details_unreadable {
        <p class="alert warning">"The details that were saved here couldn't be read."</p>
      }
      <TextField
        field={:customer_number}
        gaps={@gaps}
        text={@typed.customer_number}
        hint="Your number at Falkenrath, of 4 to 10 digits"
        inputmode="numeric"
        on.type={@typed.customer_number = value}
      />
      <TextField
        field={:iban}
        gaps={@gaps}
        text={@typed.iban}
        hint="DE and 20 digits"
        spellcheck="false"
        on.type={@typed.iban = value}
      />
      if @has_failed {
        <p class="alert danger" role="alert">
          "This browser couldn't save the details, so they haven't changed."
        </p>
      }
      <footer>
        <button type="button" on.click={on.close()}>"Cancel"</button>
        <button class="primary">"Save"</button>
      </footer>
    </form>
  </dialog.Dialog>
}
