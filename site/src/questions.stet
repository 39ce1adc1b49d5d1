// What the page asks before it changes a sent claim. Each returns true for a yes.
//
// The claims in app.stet name these functions. They need each to be called with the very values
// that are then acted on, so a question can't be moved into its caller.
import widgets/dialog
import ./rules/catalog { Euros }
import ./rules/numbers { Number }
import ./rules/words

pub fn ask_to_withdraw(number: Number) -> Bool {
  question = "Withdraw {number.label()}?"
  detail = "It can then be changed or deleted. If it's sent again, it gets a new number."
  await dialog.confirm(question, detail: detail, accept: "Withdraw", is_destructive: true)
}

pub fn ask_to_remove(note_number: Str, amount: Euros) -> Bool {
  question = "Remove credit note {note_number}, for {words.euros(amount)}?"
  detail = "That amount is then outstanding again. This can't be undone."
  await dialog.confirm(question, detail: detail, accept: "Remove", is_destructive: true)
}

pub fn ask_to_write_off(amount: Euros) -> Bool {
  question = "Write off {words.euros(amount)}?"
  detail = "It's then no longer outstanding, and never shows as overdue. You can take that back."
  await dialog.confirm(question, detail: detail, accept: "Write off", is_destructive: true)
}
