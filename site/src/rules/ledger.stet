// Which repair is paid for which step. Only this file can change a ledger, and every change has to
// keep its claims, so no way of sharing out the work can pay a step twice.
import ./steps { Step }

part proofs/ledger

pub type Minutes = Int where 0 <= it <= 9999

// The time that a garage booked to one repair, and the steps that it did for it, each once.
pub type Job { pub readonly booked: Minutes, pub readonly steps: List<Step> }
  claim @steps.all_distinct(step => step)

pub fn Job.new(booked: Minutes, take steps: List<Step>) -> Job {
  proved require steps.all_distinct(step => step)

  Job { booked, steps }
}

pub data Account { job: Job, paid: Map<Step, Int> = Map() }

pub fn Account.paid_for(self, step: Step) -> Int { @paid.get(step) else 0 }

pub fn Account.total(self) -> Int { @paid.values().sum() }

// The booked time that hasn't been paid.
pub fn Account.unpaid(self) -> Int { @job.booked - @total() }

// A sum in a spec function can't overflow, so the claims use these two.
pub spec fn paid_to(account: Account) -> Int { account.paid.values().sum() }

pub spec fn spent_on(step: Step, accounts: [Account]) -> Int {
  accounts.sum(account => account.paid_for(step))
}

pub type Ledger { pub readonly accounts: List<Account> }
  // However many repairs share a step, they get no more than its standard time between them.
  claim every step: Step { spent_on(step, @accounts) <= step.minutes }
  // No repair is paid for more time than it booked, or for a step that it didn't do.
  claim every account in @accounts { paid_to(account) <= account.job.booked }
  claim every account in @accounts {
    every step, minutes in account.paid { minutes >= 0 and account.job.steps.has(step) }
  }

pub fn Ledger.new(jobs: [Job]) -> Ledger {
  claim result.is_for(jobs)

  Ledger { accounts: jobs.map(job => Account { job }) }
}

pub spec fn Ledger.is_for(self, jobs: [Job]) -> Bool {
  @accounts.size == jobs.size and every i in 0..jobs.size { @accounts[i].job == jobs[i] }
}

// The part of a step's standard time that no repair has been paid.
pub fn Ledger.room(self, step: Step) -> Int {
  step.minutes - @accounts.sum(account => account.paid_for(step))
}

pub spec fn Ledger.paid_in_all(self) -> Int { @accounts.sum(paid_to) }

// No other way of sharing out the same jobs would pay more. Every ledger keeps the claims above, so
// this is the most that the rules allow.
pub spec fn Ledger.pays_the_most(self) -> Bool {
  every other: Ledger {
    if other.is_for(@accounts.map(account => account.job)) { other.paid_in_all() <= @paid_in_all() }
  }
}

// What other repairs have been paid for the steps that this one did.
pub spec fn Ledger.paid_elsewhere(self, index: Int) -> Int {
  account = @accounts[index]
  account.job.steps.sum(step => spent_on(step, @accounts) - account.paid_for(step))
}

// A repair is only paid less than it booked if each of its steps has been paid in full.
pub spec fn Ledger.is_settled(self, index: Int) -> Bool {
  @is_paid_up(index) or every step in @accounts[index].job.steps { @is_full(step) }
}

spec fn Ledger.is_paid_up(self, index: Int) -> Bool {
  paid_to(@accounts[index]) == @accounts[index].job.booked
}

spec fn Ledger.is_full(self, step: Step) -> Bool { spent_on(step, @accounts) == step.minutes }

// Pays each repair in turn for whatever is left of its steps, as far as its booked time goes.
pub fn Ledger.pay_all(edit self) {
  claim @is_for((old @accounts).map(account => account.job))
  claim every index in 0..@accounts.size { @is_settled(index) }
  claim @pays_more_or_the_same(old self)

  for index in 0..@accounts.size { @pay_repair(index) }
}

fn Ledger.pay_repair(edit self, index: Size) {
  proved require index < @accounts.size
  claim @only_adds_to(old self, index) and @pays_more_or_the_same(old self)
  claim @is_settled(index)

  steps = copy @accounts[index].job.steps
  for done, step in steps {
    invariant @is_paid_up(index) or every full in steps[..done] { @is_full(full) }

    @pay(index, step)
  }
}

fn Ledger.pay(edit self, index: Size, step: Step) {
  proved require index < @accounts.size and @accounts[index].job.steps.has(step)
  claim @only_adds_to(old self, index) and @pays_more_or_the_same(old self)
  claim @is_paid_up(index) or @is_full(step)
  claim @differs_by(old self, index, step, (old self).payable(index, step))

  minutes = min(@accounts[index].unpaid(), @room(step))
  @accounts[index].paid.get_or_insert(step, 0) += minutes
}

// One repair may have been paid more than it had been, and nothing else has changed.
spec fn Ledger.only_adds_to(self, before: Ledger, index: Size) -> Bool {
  @is_for(before.accounts.map(account => account.job))
    and paid_to(@accounts[index]) >= paid_to(before.accounts[index])
    and (every i in 0..@accounts.size { i == index or identical(@accounts[i], before.accounts[i]) })
    and (every step: Step { spent_on(step, @accounts) >= spent_on(step, before.accounts) })
}

// Pays a repair for another of its steps in place of this one, as far as the other has room.
pub fn Ledger.shift(edit self, index: Size, from: Step, to: Step) {
  proved require index < @accounts.size and @accounts[index].job.steps.has(to)
  claim @is_for((old @accounts).map(account => account.job))
  claim if (old self).can_free(index, from, to) {
    spent_on(from, @accounts) < from.minutes
      and (@paid_in_all() > (old self).paid_in_all()
        or (@paid_in_all() == (old self).paid_in_all() and @only_moves(old self, from)))
  }

  @take_back(index, from, @room(to))
  @pay(index, to)
}

fn Ledger.take_back(edit self, index: Size, step: Step, at_most: Int) {
  proved require index < @accounts.size and at_most >= 0
  claim @is_for((old @accounts).map(account => account.job))
  claim @differs_by(old self, index, step, -min((old self).accounts[index].paid_for(step), at_most))

  if edit @accounts[index].paid.get(step) is some(minutes) { minutes -= min(minutes, at_most) }
}
