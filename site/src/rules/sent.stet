// A claim as it went to Falkenrath.
import ./examples { is_unchanged_example }
import ./form { Form }
import ./paid_parts { PaidPart }
import ./review { Review }
import ./statement { Sheet, Stamp }

pub data Sent { stamp: Stamp, sheet: Sheet, parts: List<PaidPart> }

pub table Obstacle | reason: Str {
  example          | "This is an unchanged example, so it can't be marked as sent."
  draft            | "This is a draft, so it can't be marked as sent."
  nothing_due      | "Nothing is due on this claim, so it can't be marked as sent."
}

pub fn obstacle_to_sending(form: Form, review: Review) -> Obstacle? {
  if is_unchanged_example(form) { return :example }
  if not review.is_complete() { return :draft }
  if review.settlement.total().paid() > 0 { none } else { :nothing_due }
}
