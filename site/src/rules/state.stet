// Where each claim stands, whether it can be sent, and what Falkenrath still owes in all.
import time { Date }
import ./catalog { Euros }
import ./drawer { Filed }
import ./examples { is_unchanged_example }
import ./form { Form }
import ./review { Review }
import ./sent { Sent }

const days_to_pay = 30

// The list of claims sorts them in this order. A claim is only `paid` once it's wholly credited.
// Until then, its amount is called due, and its failed parts sent.
pub table State | label: Str {
  draft         | "Draft"
  nothing_due   | "Nothing due"
  complete      | "Complete"
  sent          | "Sent"
  overdue       | "Overdue"
  written_off   | "Written off"
  paid          | "Paid"
}

pub fn state_of_unsent(reviewed: Review) -> State {
  if not reviewed.is_complete() { return :draft }
  if reviewed.settlement.total().due() > 0 { :complete } else { :nothing_due }
}

pub table Obstacle | reason: Str {
  example          | "This is an unchanged example, so it can't be marked as sent."
  draft            | "This is a draft, so it can't be marked as sent."
  nothing_due      | "Nothing is due on this claim, so it can't be marked as sent."
}

// Why an unsent claim can't be sent, if it can't.
pub fn obstacle_to_sending(form: Form, reviewed: Review) -> Obstacle? {
  if is_unchanged_example(form) { return :example }
  match state_of_unsent(reviewed) {
    :draft => :draft
    :nothing_due => :nothing_due
    else => none
  }
}

pub fn state_of_sent(sent: Sent, today: Date) -> State {
  spec is_open = sent.cents_outstanding() > 0
  claim (result == :paid) == (sent.cents_credited() == sent.sheet.due.units)
  claim (result == :written_off) == (sent.written_off > 0 and not is_open)
  claim (result == :overdue) == (is_open and is_late(sent, today))

  // A claim that's still owed anything is never shown as closed.
  claim (result is :sent | :overdue) == is_open

  if sent.credited() == sent.sheet.due { return :paid }
  if sent.outstanding() == 0 { return :written_off }
  if time.days_between(sent.stamp.sent_on, today) > days_to_pay { :overdue } else { :sent }
}

spec fn is_late(sent: Sent, today: Date) -> Bool {
  today.day_number() - sent.stamp.sent_on.day_number() > 30
}

spec fn cents_outstanding(filed: Filed) -> Int {
  if filed.sent is some(sent) { sent.cents_outstanding() } else { 0 }
}

spec fn cents_overdue(filed: Filed, today: Date) -> Int {
  if filed.sent is some(sent) and is_late(sent, today) { sent.cents_outstanding() } else { 0 }
}

pub data Owed { outstanding: Euros = 0, overdue: Euros = 0 }

pub fn owed(files: [Filed], today: Date) -> Owed {
  claim result.outstanding.units == files.sum(cents_outstanding)
  claim result.overdue.units == files.sum(filed => cents_overdue(filed, today))
  claim 0 <= result.overdue <= result.outstanding

  var total = Owed {}
  for filed in files {
    sent = filed.sent else continue
    total.outstanding += sent.outstanding()
    if state_of_sent(sent, today) == :overdue { total.overdue += sent.outstanding() }
  }

  total
}
