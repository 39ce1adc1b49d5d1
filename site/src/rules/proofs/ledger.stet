// Lemmas about the sums in a ledger.
part of ledger

// An account's total can be added up over any list that names each of its steps once.
proof fn adds_up_by_step(account: Account, steps: [Step]) {
  require steps.all_distinct(step => step)
  require every step, _ in account.paid { steps.has(step) }
  claim paid_to(account) == steps.sum(step => account.paid_for(step))

  spec entries = account.paid.entry_list()
  sum_by_rows_or_columns(
    entries,
    steps,
    (entry, step) => if entry.key == step { entry.value } else { 0 },
    entry => entry.value,
    step => account.paid_for(step),
  )
}

// A repair's standard time is what it was paid, what others were paid for its steps, and what
// nobody was paid.
pub proof fn accounts_for_standard_time(ledger: Ledger, index: Size) {
  require index < ledger.accounts.size

  spec account = ledger.accounts[index]
  spec standard = account.job.steps.sum(step => step.minutes)
  spec elsewhere = ledger.paid_elsewhere(index)
  claim paid_to(account) >= 0 and elsewhere >= 0 and paid_to(account) + elsewhere <= standard
  claim if ledger.is_settled(index) and paid_to(account) < account.job.booked {
    paid_to(account) + elsewhere == standard
  }

  adds_up_by_step(account, account.job.steps)
  prove every step in account.job.steps {
    0 <= account.paid_for(step) <= spent_on(step, ledger.accounts)
  }

  prove paid_to(account) + elsewhere
    == account.job.steps.sum(step => spent_on(step, ledger.accounts))
}

// What's paid for some steps is the same, whether it's added up by repair or by step.
proof fn adds_up_either_way(accounts: [Account], steps: [Step]) {
  claim accounts.sum(account => paid_for_all(account, steps))
    == steps.sum(step => spent_on(step, accounts))

  sum_by_rows_or_columns(
    accounts,
    steps,
    (account, step) => account.paid_for(step),
    account => paid_for_all(account, steps),
    step => spent_on(step, accounts),
  )
}

spec fn paid_for_all(account: Account, steps: [Step]) -> Int {
  steps.sum(step => account.paid_for(step))
}

// All that a ledger pays is for steps, and a step that no repair did gets nothing.
pub proof fn pays_only_for_steps(ledger: Ledger) {
  claim ledger.paid_in_all() == Step.all.sum(step => spent_on(step, ledger.accounts))
  claim every step: Step {
    spent_on(step, ledger.accounts) == 0
      or any account in ledger.accounts { account.job.steps.has(step) }
  }

  prove every account in ledger.accounts {
    paid_to(account) == paid_for_all(account, Step.all)
  } by {
    adds_up_by_step(account, Step.all)
  }

  adds_up_either_way(ledger.accounts, Step.all)
}
