// Shares out the steps of one visit among its repairs.
//
// It isn't enough to give a shared step to the first repair that lists it. A garage may have booked
// that step to the second repair alone, and would then be paid for it under neither. So booked time
// is matched to steps as a maximum flow, and the total doesn't depend on the order of the repairs.
import ./ledger {
  Account, Job, Ledger, held_back_pays_the_most, is_within, paid_to, pays_only_for_steps, spent_on,
}
import ./steps { Step, filter_keeps_distinct }

part proofs/sharing

pub fn share(jobs: [Job]) -> Ledger {
  claim result.is_for(jobs)
  claim every index in 0..jobs.size { result.is_settled(index) }
  claim result.pays_the_most()
  claim terminates

  var ledger = Ledger(jobs)
  ledger.pay_all()
  while find_shift(ledger) is some(shift) {
    decreases (room_in_all(ledger), distance_to_room(ledger))

    spec before = ledger
    ledger.shift(shift.index, shift.from, shift.to)
    ledger.pay_all()

    // Unless this round paid more, the step that it freed still has room.
    prove if ledger.paid_in_all() == before.paid_in_all() {
      ledger.only_moves(before, shift.from)
        and spent_on(shift.from, ledger.accounts) < shift.from.minutes
    }

    proof brings_room_nearer(before, ledger, shift.from)
  }

  ledger
}

data Shift { index: Size, from: Step, to: Step }

// Looks for a repair that could give up a step that another one wants, and be paid for a step that
// has room instead. The search is breadth first, so each shift brings that room one repair nearer
// to one with unpaid time, and the loop above comes to an end.
fn find_shift(ledger: Ledger) -> Shift? {
  proved require every index in 0..ledger.accounts.size { ledger.is_settled(index) }
  claim terminates
  claim if result is none { ledger.pays_the_most() }
  claim if result is some(shift) {
    shift.index < ledger.accounts.size
      and ledger.accounts[shift.index].job.steps.has(shift.to)
      and ledger.can_free(shift.index, shift.from, shift.to)
      and is_near(shift.from, ledger, distance_to_room(ledger) - 1)
  }

  var wanted = Step.all.filter(step => is_wanted(step, ledger))
  proof filter_keeps_distinct(Step.all, step => is_wanted(step, ledger))
  proof starts_the_search(ledger, wanted)
  var next = 0
  while wanted.get(next) is some(found) {
    invariant has_searched(ledger, wanted, next) and is_nearest_first(ledger, wanted)
    decreases Step.all.size - next

    proof pigeonhole_in_range(wanted, step => Int(step), 0, Step.all.size)
    proof is_nearer_than_room(ledger, wanted, next)
    from = copy found
    next += 1
    for index, account in ledger.accounts {
      invariant is_partway(ledger, wanted, next - 1, from, index)

      if account.paid_for(from) == 0 { continue }
      for done, to in account.job.steps {
        invariant is_partway(ledger, wanted, next - 1, from, index)
        invariant every step in account.job.steps[..done] { wanted.has(step) }

        if wanted.has(to) { continue }
        if ledger.room(to) > 0 { return Shift { index, from, to } }
        proof stays_nearest_first(ledger, wanted, next - 1, index, to)
        wanted.push(to)
      }
    }
  }

  proof held_back_pays_the_most(ledger, wanted)
  none
}

fn is_wanted(step: Step, ledger: Ledger) -> Bool {
  claim result == is_short_of(step, ledger)

  ledger.accounts.any(account => account.unpaid() > 0 and account.job.steps.has(step))
}
