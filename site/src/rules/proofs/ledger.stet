// Lemmas about the sums in a ledger, and the terms in which the proofs follow a change to one.
part of ledger

// An account's total can be added up over any list that names each of its steps once.
proof fn adds_up_by_step(account: Account, steps: [Step]) {
  require steps.all_distinct(step => step)
  require every step, _ in account.paid { steps.has(step) }
  claim paid_to(account) == steps.sum(step => account.paid_for(step))

  spec entries = account.paid.entry_list()
  sum_by_rows_or_columns(
    entries,
    steps,
    (entry, step) => if entry.key == step { entry.value } else { 0 },
    entry => entry.value,
    step => account.paid_for(step),
  )
}

// A repair's standard time is what it was paid, what others were paid for its steps, and what
// nobody was paid.
pub proof fn accounts_for_standard_time(ledger: Ledger, index: Size) {
  require index < ledger.accounts.size

  spec account = ledger.accounts[index]
  spec standard = account.job.steps.sum(step => step.minutes)
  spec elsewhere = ledger.paid_elsewhere(index)
  claim paid_to(account) >= 0 and elsewhere >= 0 and paid_to(account) + elsewhere <= standard
  claim if ledger.is_settled(index) and paid_to(account) < account.job.booked {
    paid_to(account) + elsewhere == standard
  }

  adds_up_by_step(account, account.job.steps)
  prove every step in account.job.steps {
    0 <= account.paid_for(step) <= spent_on(step, ledger.accounts)
  }

  prove paid_to(account) + elsewhere
    == account.job.steps.sum(step => spent_on(step, ledger.accounts))
}

// What's paid for some steps is the same, whether it's added up by repair or by step.
proof fn adds_up_either_way(accounts: [Account], steps: [Step]) {
  claim accounts.sum(account => paid_for_all(account, steps))
    == steps.sum(step => spent_on(step, accounts))
}

spec fn paid_for_all(account: Account, steps: [Step]) -> Int {
  steps.sum(step => account.paid_for(step))
}

// All that a ledger pays is for steps, and a step that no repair did gets nothing.
pub proof fn pays_only_for_steps(ledger: Ledger) {
  claim ledger.paid_in_all() == Step.all.sum(step => spent_on(step, ledger.accounts))
  claim every step: Step {
    spent_on(step, ledger.accounts) == 0
      or any account in ledger.accounts { account.job.steps.has(step) }
  }

  prove every account in ledger.accounts {
    paid_to(account) == paid_for_all(account, Step.all)
  } by {
    adds_up_by_step(account, Step.all)
  }

  adds_up_either_way(ledger.accounts, Step.all)
}

// These steps are paid in full, and each repair either did no others, or has all its booked time
// without them. In terms of flows, they're a minimum cut.
pub spec fn Ledger.is_held_back_by(self, steps: [Step]) -> Bool {
  steps.all_distinct(step => step)
    and (every step in steps { @is_full(step) })
    and every account in @accounts { is_within(account, steps) or does_without(account, steps) }
}

pub spec fn is_within(account: Account, steps: [Step]) -> Bool {
  every step in account.job.steps { steps.has(step) }
}

pub spec fn does_without(account: Account, steps: [Step]) -> Bool {
  paid_to(account) == account.job.booked and every step in steps { account.paid_for(step) == 0 }
}

// Another ledger can't pay more for those steps, nor pay any repair more for its other ones.
pub proof fn held_back_pays_the_most(ledger: Ledger, steps: [Step]) {
  require ledger.is_held_back_by(steps)
  claim ledger.pays_the_most()

  prove every other: Ledger {
    if other.is_for(ledger.accounts.map(account => account.job)) {
      other.paid_in_all() <= ledger.paid_in_all()
    }
  } by {
    pays_no_more(other, ledger, steps)
  }
}

proof fn pays_no_more(other: Ledger, ledger: Ledger, steps: [Step]) {
  require ledger.is_held_back_by(steps)
  require other.is_for(ledger.accounts.map(account => account.job))
  claim other.paid_in_all() <= ledger.paid_in_all()

  prove every i in 0..ledger.accounts.size {
    paid_apart_from(other.accounts[i], steps) <= paid_apart_from(ledger.accounts[i], steps)
  } by {
    if is_within(ledger.accounts[i], steps) {
      adds_up_by_step(other.accounts[i], steps)
      adds_up_by_step(ledger.accounts[i], steps)
    }
  }

  compare_accounts(other.accounts, ledger.accounts, steps)
  adds_up_either_way(other.accounts, steps)
  adds_up_either_way(ledger.accounts, steps)
  sum_le(steps, step => spent_on(step, other.accounts), step => spent_on(step, ledger.accounts))
}

spec fn paid_apart_from(account: Account, steps: [Step]) -> Int {
  paid_to(account) - paid_for_all(account, steps)
}

proof fn compare_accounts(less: [Account], more: [Account], steps: [Step]) {
  require less.size == more.size
  require every i in 0..less.size {
    paid_apart_from(less[i], steps) <= paid_apart_from(more[i], steps)
  }

  claim less.sum(paid_to) - less.sum(account => paid_for_all(account, steps))
    <= more.sum(paid_to) - more.sum(account => paid_for_all(account, steps))

  if less.size > 0 {
    compare_accounts(less[..less.size - 1], more[..more.size - 1], steps)
  }
}

// Either the total has gone up, or no payment has changed.
pub spec fn Ledger.pays_more_or_the_same(self, before: Ledger) -> Bool {
  @paid_in_all() > before.paid_in_all()
    or (@paid_in_all() == before.paid_in_all() and every step: Step {
      @only_moves(before, step) and spent_on(step, @accounts) == spent_on(step, before.accounts)
    })
}

// Each repair is paid as much as it was, and no less for any step but `from`.
pub spec fn Ledger.only_moves(self, before: Ledger, from: Step) -> Bool {
  @accounts.size == before.accounts.size and every i in 0..@accounts.size {
    @accounts[i].job == before.accounts[i].job
      and paid_to(@accounts[i]) == paid_to(before.accounts[i])
      and every step: Step {
        step == from or @accounts[i].paid_for(step) >= before.accounts[i].paid_for(step)
      }
  }
}

// The repair is paid something for `from`, and `to` has room for some of it.
pub spec fn Ledger.can_free(self, index: Size, from: Step, to: Step) -> Bool {
  from != to and index < @accounts.size and @accounts[index].paid_for(from) > 0 and not @is_full(to)
}

// One repair's payment for one step has changed by this many minutes, and no other has.
spec fn Ledger.differs_by(self, before: Ledger, index: Size, step: Step, minutes: Int) -> Bool {
  @accounts.size == before.accounts.size
    and index < @accounts.size
    and (every i in 0..@accounts.size { i == index or identical(@accounts[i], before.accounts[i]) })
    and @paid_in_all() == before.paid_in_all() + minutes
    and paid_to(@accounts[index]) == paid_to(before.accounts[index]) + minutes
    and every other: Step {
      change = if other == step { minutes } else { 0 }
      @accounts[index].paid_for(other) == before.accounts[index].paid_for(other) + change
        and spent_on(other, @accounts) == spent_on(other, before.accounts) + change
    }
}

spec fn Ledger.payable(self, index: Int, step: Step) -> Int {
  account = @accounts[index]
  min(account.job.booked - paid_to(account), step.minutes - spent_on(step, @accounts))
}
