import test_tabs { BrowserTab, css, open_tab, wait }

// The rows of the table that `selector` finds, each with bars between its cells.
pub fn table_rows(tab: BrowserTab, selector: Str) -> List<Text> {
  width = tab.count(css("{selector} thead th"))
  tab.texts(css("{selector} tbody :is(td, th)")).chunks(width).map(cells => cells.join(" | "))
}

// The cells of a table's first row whose text, if it's searched for, doesn't find that row.
pub fn cells_not_found(tab: BrowserTab, selector: Str) -> List<Text> {
  row = table_rows(tab, selector)[0]
  var missed = List<Text>()
  for cell in tab.texts(css("{selector} tbody tr:first-child > *")) {
    tab.type(css("{selector} input[type=search]"), cell)
    wait(1s)
    if not table_rows(tab, selector).has(row) { missed.push(cell) }
  }

  missed
}

pub fn open_example(tab: BrowserTab, label: Str) {
  tab.click("Examples")
  tab.click(label)
}

// Types each text into the field with that label.
pub fn fill_in(tab: BrowserTab, entries: [(Str, Str)]) {
  for (label, text) in entries { tab.type(label, text) }
}

// Turns the open example into a claim of the garage's own.
pub fn change_job_card(tab: BrowserTab) { tab.type("Job card (optional)", "B-1") }

// Starts the first example again, as a claim of the garage's own.
pub fn start_another(tab: BrowserTab, plate: Str? = none) {
  open_example(tab, "Two repairs that share work")
  change_job_card(tab)
  if plate is some(text) { tab.type("Registration", text) }
}

// The fitting and the failure each have a date and a mileage.
pub data Pump {
  old_part: Str = "WP-2041",
  new_part: Str = "WP-2041",
  fitted: (Str, Str),
  failed: (Str, Str),
  repaired_on: Str,
  minutes: Str = "",
}

// Starts a claim for the first example's car, with just this pump.
pub fn claim_a_pump(tab: BrowserTab, pump: Pump) {
  start_another(tab)
  tab.click("Remove repair 2")
  fill_in(tab, [
    ("Failed part", pump.old_part),
    ("New part", pump.new_part),
    ("Fitted on", pump.fitted.0),
    ("Mileage at fitting", pump.fitted.1),
    ("Failed on", pump.failed.0),
    ("Mileage at failure", pump.failed.1),
    ("Repair date", pump.repaired_on),
    ("Time booked", pump.minutes),
  ])
}

// What the form says is due and was claimed, and whether that's final.
pub fn summary(tab: BrowserTab) -> Text {
  tab.texts(css("#summary .top :is(.eyebrow, .paid, .asked)")).join(" ")
}

pub fn send(tab: BrowserTab) {
  tab.click("Statement")
  tab.click("Mark as sent")
}

// Why the open claim can't be sent.
pub fn why_not_sent(tab: BrowserTab) -> List<Text> {
  tab.click("Statement")
  expect not tab.is_visible("Mark as sent")
  tab.texts(css(".sending p"))
}

// Opens the page, and sends the first example under another job card, for €468.50.
pub fn tab_with_a_sent_claim() -> BrowserTab {
  tab = open_tab("/")
  change_job_card(tab)
  send(tab)
  tab
}

// Sends the example with the van under another job card, for €381.50.
pub fn send_the_van(tab: BrowserTab) {
  open_example(tab, "Out of kilometers, with time to spare")
  change_job_card(tab)
  send(tab)
}

// The statement's number, date and amount due.
pub fn stamp(tab: BrowserTab) -> List<Text> { tab.texts(css(".paper :is(.stamp strong, .amount)")) }

// All that the statement says, on the screen and as text.
pub fn wording(tab: BrowserTab) -> List<Text> {
  tab.click("Statement")
  tab.click("Copy as text")
  tab.texts(css(".paper")) + [tab.copied() else panic("nothing was copied")]
}

pub fn withdraw(tab: BrowserTab) {
  tab.click("Statement")
  tab.click("Withdraw…")
  tab.click("Withdraw")
}

pub fn write_off(tab: BrowserTab) {
  tab.click("Write off the rest")
  tab.click("Write off")
}

pub fn remove_note(tab: BrowserTab, number: Str) {
  tab.click("Remove {number}")
  tab.click(css("dialog button", text: "Remove"))
}

// What's credited, written off and outstanding.
pub fn balance(tab: BrowserTab) -> List<Text> { tab.texts(css(".follow-up dd")) }

// Dismisses every toast, and returns what they said, oldest first.
pub fn dismiss_all(tab: BrowserTab) -> List<Text> {
  said = tab.texts(css(".toast")).reversed().map(text => text.replace(" ×", ""))
  for _ in said { tab.click(css(".toast:first-of-type [aria-label=Dismiss]")) }
  said
}

// The columns of All claims, in their order.
pub type Column = plate | repairs | job_card | repaired_on | state | claimed | allowed

// What All claims has in these columns, one row after another.
pub fn listed(tab: BrowserTab, columns: [Column]) -> List<Text> {
  tab.click("All claims")
  places = columns.map(column => ":nth-child({Int(column) + 1})").join(", ")
  tab.texts(css(".claims tbody tr > :is({places})"))
}

// The newest claim's state, and what's claimed and allowed. It ends on the claim form.
pub fn newest(tab: BrowserTab) -> List<Text> {
  cells = listed(tab, [:state, :claimed, :allowed])[..3]
  tab.click("Claim form")
  cells
}

// The total that's outstanding, and how much of it is overdue.
pub fn totals(tab: BrowserTab) -> List<Text> {
  tab.click("All claims")
  tab.texts(css(".claims .stats dd"))
}

// Presses Undo on the toast that shows this text.
pub fn undo(tab: BrowserTab, showing: Str) {
  toasts = tab.texts(css(".toast"))
  place = toasts.find_where(text => text.contains(showing)) else panic("there's no such toast")
  tab.click(css(".toast:nth-of-type({place + 1}) button", text: "Undo"))
}

// Opens the claim in this row of the list, where the newest is row 1.
pub fn open_row(tab: BrowserTab, row: Int) {
  tab.click("All claims")
  tab.click(css(".claims tbody tr:nth-child({row}) button.code"))
}

pub fn record_note(tab: BrowserTab, number: Str, amount: Str, date: Str = "2027-03-01") {
  tab.type("Credit note number", number)
  tab.type("Credit note date", date)
  tab.type("Amount before VAT", amount)
  tab.click("Record credit note")
}

// The dialog stays open if the details aren't kept.
pub fn save_details(
  tab: BrowserTab,
  customer_number: Str = " 004711 ",
  iban: Str = "de89370400440532013000",
) {
  tab.click("Garage details")
  tab.type("Customer number", customer_number)
  tab.type("IBAN", iban)
  tab.click("Save")
}

// The reason that's given for a failed part that this sent claim has.
pub fn already_on(number: Str, kind: Str = "water pump") -> Text {
  "This {kind} is already on claim {number}, and a failed part is paid once."
}

pub fn is_plate_marked(tab: BrowserTab) -> Bool {
  tab.count(css("#field-plate-0[aria-invalid=true]")) == 1
    and tab.texts(css(".mistake")) == ["That has no letter or digit."]
}
