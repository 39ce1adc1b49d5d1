// Reviews a claim's form as a whole: what holds it up, and what its complete repairs come to.
import time { Date }
import ./cars { Car }
import ./form { Form }
import ./form_gaps { car_gaps, gaps_in_entries, gaps_in_visit }
import ./form_terms { is_as_typed, is_disputed, is_in_order, names_a_real_car, names_the_visit }
import ./gaps { Gap }
import ./sent_parts { SentPart, names_its_claim }
import ./repairs { read_repair }
import ./ruling { Repair }
import ./settlement { Settlement, settle }

pub data Review {
  // The id of the claim that this visit already has, if another was sent or was started first.
  earlier_claim: Int?,
  car: Car?,
  gaps: List<Gap>,
  // These are in the order of the form's entries, as the settlement's rulings are.
  entry_gaps: List<List<Gap>>,
  settlement: Settlement,
}

pub fn Review.is_complete(self) -> Bool {
  @earlier_claim is none
    and @gaps.is_empty()
    and not @entry_gaps.is_empty()
    and @entry_gaps.all(gaps => gaps.is_empty())
}

// For a saved claim, `Visits.review` finds the earlier one, and the car's parts that were sent.
pub fn review(form: Form, today: Date, earlier_claim: Int?, sent: [SentPart] = []) -> Review {
  spec rulings = result.settlement.rulings
  claim rulings.size == form.entries.size and result.entry_gaps.size == form.entries.size
  claim result.car == read_car(form) and result.earlier_claim == earlier_claim

  // The repair that's ruled on is the one that was typed in that place on the form.
  claim every i, entry in form.entries {
    if rulings[i] is :accepted(repair) | :refused(repair, _) { is_as_typed(repair, entry, form) }
  }

  claim every ruling in rulings {
    if ruling is :accepted(repair) | :refused(repair, _) {
      names_its_claim(repair, form.repaired_on, sent)
    }
  }

  // A repair is ruled on just when it's in order, the car makes sense and the visit has no earlier
  // claim. A field is marked just when the repair isn't in order.
  claim every i in 0..form.entries.size {
    (rulings[i] is not :incomplete)
      == (earlier_claim is none and names_a_real_car(form) and is_in_order(i, form, today))
  }

  claim every i in 0..form.entries.size {
    result.entry_gaps[i].is_empty() == is_in_order(i, form, today)
  }

  claim result.gaps.is_empty() == (names_a_real_car(form) and names_the_visit(form, today))

  // Nothing is due on a visit's later claim.
  claim earlier_claim is none or result.settlement.total().due() == 0

  // Nothing is due for a repair while another disagrees with it about the odometer.
  claim every i in 0..form.entries.size {
    if is_disputed(i, form, today) { result.settlement.figures(i).due() == 0 }
  }

  // A statement that isn't marked as a draft has a repair, and leaves none out.
  claim result.is_complete()
    == (names_the_visit(form, today)
      and rulings.size > 0
      and every ruling in rulings { ruling is not :incomplete })

  car = read_car(form)
  entry_gaps = gaps_in_entries(form, today)
  var repairs = List<Repair?>()
  for i, entry in form.entries {
    invariant repairs.size == i
    invariant every done in 0..i {
      if earlier_claim is none {
        is_read_right(repairs[done], done, form, today)
      } else {
        repairs[done] is none
      }
    }

    invariant every found in repairs {
      if found is some(repair) { names_its_claim(repair, form.repaired_on, sent) }
    }

    counts = earlier_claim is none and entry_gaps[i].is_empty()
    repairs.push(if counts { read_repair(entry, car, form.repaired_on, sent) } else { none })
  }

  (gaps, settlement) = (gaps_in_visit(form, today), settle(repairs))

  // If every repair is ruled on, the first one shows that the visit and the car allow that.
  spec all_are_ruled_on = every ruling in settlement.rulings { ruling is not :incomplete }
  prove if all_are_ruled_on and repairs.size > 0 {
    settlement.rulings[0] is not :incomplete and earlier_claim is none and names_a_real_car(form)
  }

  prove if all_are_ruled_on {
    every i in 0..repairs.size {
      settlement.rulings[i] is not :incomplete and entry_gaps[i].is_empty()
    }
  }

  Review { earlier_claim, car, gaps, entry_gaps, settlement }
}

pub fn read_car(form: Form) -> Car? {
  claim (result is not none) == names_a_real_car(form)
  claim if result is some(car) { form.engine == car.engine and form.built_on == car.built_on }

  if not car_gaps(form).is_empty() { return none }
  Car { engine: try form.engine, built_on: try form.built_on }
}

spec fn is_read_right(found: Repair?, index: Int, form: Form, today: Date) -> Bool {
  (found is not none) == (names_a_real_car(form) and is_in_order(index, form, today))
    and if found is some(repair) { is_as_typed(repair, form.entries[index], form) }
}
