// Lemmas about a visit's total.
part of settlement

proof fn pays_each_step_once(visit: Settlement) {
  claim visit.ledger.paid_in_all() <= once_each(visit.rulings)

  pays_only_for_steps(visit.ledger)

  sum_le(
    Step.all,
    step => spent_on(step, visit.ledger.accounts),
    step => time_once(step, visit.rulings),
  )
}
