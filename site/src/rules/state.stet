// Where each claim stands, and what Falkenrath still owes in all.
import time { Date }
import ./catalog { Euros }
import ./drawer { Filed }
import ./review { Review }
import ./sent { Sent }

const days_to_pay = 30

// The list of claims sorts them in this order.
pub table State | label: Str {
  draft         | "Draft"
  nothing_due   | "Nothing due"
  complete      | "Complete"
  sent          | "Sent"
  overdue       | "Overdue"
  written_off   | "Written off"
  paid          | "Paid"
}

pub fn state_of_unsent(reviewed: Review) -> State {
  if not reviewed.is_complete() { return :draft }
  if reviewed.settlement.total().paid() > 0 { :complete } else { :nothing_due }
}

pub fn state_of_sent(sent: Sent, today: Date) -> State {
  if sent.credited() == sent.sheet.due { return :paid }
  if sent.outstanding() == 0 { return :written_off }
  if time.days_between(sent.stamp.sent_on, today) > days_to_pay { :overdue } else { :sent }
}

pub data Owed { outstanding: Euros = 0, overdue: Euros = 0 }

pub fn owed(files: [Filed], today: Date) -> Owed {
  var total = Owed {}
  for filed in files {
    sent = filed.sent else continue
    total.outstanding += sent.outstanding()
    if state_of_sent(sent, today) == :overdue { total.overdue += sent.outstanding() }
  }

  total
}
