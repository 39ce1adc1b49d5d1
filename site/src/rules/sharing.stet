// Shares out the steps of one visit among its repairs.
//
// It isn't enough to give a shared step to the first repair that lists it. A garage may have booked
// that step to the second repair alone, and would then be paid for it under neither. So booked time
// is matched to steps as a maximum flow, and the total doesn't depend on the order of the repairs.
import ./ledger { Account, Job, Ledger, held_back_pays_the_most, is_within, paid_to, spent_on }
import ./steps { Step, filter_keeps_distinct }

pub fn share(jobs: [Job]) -> Ledger {
  claim result.is_for(jobs)
  claim every index in 0..jobs.size { result.is_settled(index) }
  claim result.pays_the_most()

  var ledger = Ledger(jobs)
  loop {
    ledger.pay_all()
    shift = find_shift(ledger) else return ledger
    ledger.shift(shift.index, shift.from, shift.to)
  }
}

data Shift { index: Size, from: Step, to: Step }

// Looks for a repair that could give up a step that another one wants, and be paid for a step that
// has room instead. The search is breadth first, so each shift brings that room one repair nearer
// to one with unpaid time, and the loop above comes to an end.
fn find_shift(ledger: Ledger) -> Shift? {
  proved require every index in 0..ledger.accounts.size { ledger.is_settled(index) }
  claim if result is none { ledger.pays_the_most() }
  claim if result is some(shift) {
    shift.index < ledger.accounts.size and ledger.accounts[shift.index].job.steps.has(shift.to)
  }

  var wanted = Step.all.filter(step => is_wanted(step, ledger))
  proof filter_keeps_distinct(Step.all, step => is_wanted(step, ledger))
  prove every step: Step { wanted.has(step) == is_wanted(step, ledger) }
  prove every index, account in ledger.accounts {
    ledger.is_settled(index)
      and if paid_to(account) < account.job.booked { is_within(account, wanted) }
  }

  var next = 0
  while wanted.get(next) is some(found) {
    invariant has_searched(ledger, wanted, next)

    from = copy found
    next += 1
    for index, account in ledger.accounts {
      invariant has_searched(ledger, wanted, next - 1)
        and next <= wanted.size
        and wanted[next - 1] == from
      invariant every seen in ledger.accounts[..index] {
        seen.paid_for(from) == 0 or is_within(seen, wanted)
      }

      if account.paid_for(from) == 0 { continue }
      for done, to in account.job.steps {
        invariant has_searched(ledger, wanted, next - 1)
          and next <= wanted.size
          and wanted[next - 1] == from
        invariant every seen in ledger.accounts[..index] {
          seen.paid_for(from) == 0 or is_within(seen, wanted)
        }

        invariant every step in account.job.steps[..done] { wanted.has(step) }

        if wanted.has(to) { continue }
        if ledger.room(to) > 0 { return Shift { index, from, to } }
        wanted.push(to)
      }
    }
  }

  proof held_back_pays_the_most(ledger, wanted)
  none
}

fn is_wanted(step: Step, ledger: Ledger) -> Bool {
  claim result == any account in ledger.accounts {
    paid_to(account) < account.job.booked and account.job.steps.has(step)
  }

  ledger.accounts.any(account => account.unpaid() > 0 and account.job.steps.has(step))
}

// Every wanted step is paid in full. They include all the steps of each repair that has unpaid
// time, or that's paid for one of the first `count` of them.
spec fn has_searched(ledger: Ledger, wanted: [Step], count: Int) -> Bool {
  0 <= count <= wanted.size
    and wanted.all_distinct(step => step)
    and (every step in wanted { spent_on(step, ledger.accounts) == step.minutes })
    and every account in ledger.accounts {
      is_within(account, wanted)
        or (paid_to(account) == account.job.booked
          and every i in 0..count { account.paid_for(wanted[i]) == 0 })
    }
}
