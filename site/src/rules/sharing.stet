// Shares out the steps of one visit among its repairs.
//
// It isn't enough to give a shared step to the first repair that lists it. A garage may have booked
// that step to the second repair alone, and would then be paid for it under neither. So booked time
// is matched to steps as a maximum flow, and the total doesn't depend on the order of the repairs.
import ./ledger { Job, Ledger }
import ./steps { Step }

pub fn share(jobs: [Job]) -> Ledger {
  claim result.is_for(jobs)
  claim every index in 0..jobs.size { result.is_settled(index) }

  var ledger = Ledger(jobs)
  loop {
    ledger.pay_all()
    shift = find_shift(ledger) else return ledger
    ledger.shift(shift.index, shift.from, shift.to)
  }
}

data Shift { index: Size, from: Step, to: Step }

// Looks for a repair that could give up a step that another one wants, and be paid for a step that
// has room instead. The search is breadth first, so each shift brings that room one repair nearer
// to one with unpaid time, and the loop above comes to an end.
fn find_shift(ledger: Ledger) -> Shift? {
  claim if result is some(shift) {
    shift.index < ledger.accounts.size and ledger.accounts[shift.index].job.steps.has(shift.to)
  }

  var wanted = Step.all.filter(
    step => ledger.accounts.any(account => account.unpaid() > 0 and account.job.steps.has(step))
  )
  var next = 0
  while wanted.get(next) is some(found) {
    from = copy found
    next += 1
    for index, account in ledger.accounts {
      if account.paid_for(from) == 0 { continue }
      for to in account.job.steps {
        if wanted.has(to) { continue }
        if ledger.room(to) > 0 { return Shift { index, from, to } }
        wanted.push(to)
      }
    }
  }

  none
}
