// What the distributor pays for one visit, and how that differs from what the garage asked for.
import ./catalog { Euros }
import ./ledger {
  Account, Job, Ledger, accounts_for_standard_time, paid_to, pays_only_for_steps, spent_on,
}
import ./ruling { Repair, Ruling, is_right, meets_terms, rule_on_all }
import ./sharing { share }
import ./steps { Step }

part proofs/settlement

pub const minute_rate: Euros = 1.50

// There's a ruling and an account for each repair. Only `settle` makes one of these.
pub type Settlement { pub readonly rulings: List<Ruling>, pub readonly ledger: Ledger }
  claim every i, ruling in @rulings { is_right(ruling, ruling.repair(), @rulings[..i]) }
  claim @ledger.accounts.size == @rulings.size
  claim every i, ruling in @rulings { is_job_of(@ledger.accounts[i].job, ruling) }
  claim every i in 0..@rulings.size { @ledger.is_settled(i) }
  claim @ledger.pays_the_most()

// A repair that isn't accepted has no steps, so it can't take a shared one from a repair that is.
spec fn is_job_of(job: Job, ruling: Ruling) -> Bool {
  if ruling is :accepted(repair) {
    job == repair.job
  } else {
    job.booked == 0 and job.steps.size == 0
  }
}

fn job_to_pay(ruling: Ruling) -> Job {
  if ruling is :accepted(repair) { repair.job } else { Job(0, []) }
}

pub fn settle(entered: [Repair?]) -> Settlement {
  claim result.rulings.size == entered.size
  claim every i in 0..entered.size { is_right(result.rulings[i], entered[i], result.rulings[..i]) }
  claim every i in 0..entered.size { result.ledger.is_settled(i) }

  // The distributor never pays for labor on a repair that's outside the terms.
  claim every i in 0..entered.size {
    paid_to(result.ledger.accounts[i]) <= 0 or (entered[i] is some(repair) and meets_terms(repair))
  }

  // Nor does it pay for two parts of one kind on one visit.
  claim every i in 0..entered.size {
    every j in 0..i {
      if result.rulings[i] is :accepted(later) and result.rulings[j] is :accepted(sooner) {
        later.new_part.kind != sooner.new_part.kind
      }
    }
  }

  rulings = rule_on_all(entered)
  ledger = share(rulings.map(job_to_pay))
  Settlement { rulings, ledger }
}

// The figures for one repair, or for a whole visit. Times are in minutes.
pub data Figures {
  booked: Int = 0,
  refused: Int = 0,
  over_standard: Int = 0,
  shared: Int = 0,
  allowed: Int = 0,
  parts_asked: Euros = 0,
  parts_due: Euros = 0,
}

pub fn labor_cost(minutes: Int) -> Euros { minute_rate * minutes }

// Labor is €90 an hour. The claims count in cents.
pub spec fn cents_for(minutes: Int) -> Int { minutes * 9000 / 60 }

pub fn Figures.asked(self) -> Euros {
  claim result.units == @parts_asked.units + cents_for(@booked)

  @parts_asked + labor_cost(@booked)
}

pub fn Figures.due(self) -> Euros {
  claim result.units == @parts_due.units + cents_for(@allowed)

  @parts_due + labor_cost(@allowed)
}

pub fn Settlement.figures(self, index: Size) -> Figures {
  require index < @rulings.size

  spec ruling = @rulings[index]
  claim result.booked == time_booked(ruling)
  claim result.allowed == paid_to(@ledger.accounts[index])
  claim result.parts_asked.units == cents_asked_for_part(ruling)
  claim result.parts_due.units == cents_due_for_part(ruling)

  // Each minute that was booked is either allowed or cut for a reason. Time beyond the standard is
  // cut as that, and the rest of an accepted repair's cut is for shared work.
  claim result.booked == result.allowed + result.refused + result.over_standard + result.shared
  claim result.refused == time_refused(ruling)
  claim result.over_standard == time_over_standard(ruling)

  // A garage is only told that it claimed time twice if other repairs were paid that much for the
  // same steps.
  claim 0 <= result.shared <= @ledger.paid_elsewhere(index)
  claim result.allowed >= 0

  proof accounts_for_standard_time(@ledger, index)
  match @rulings[index] {
    :incomplete => Figures {}
    :refused(repair, _) => {
      booked = repair.job.booked
      Figures { booked, refused: booked, parts_asked: repair.new_part.price }
    }
    :accepted(repair) => {
      account = @ledger.accounts[index]
      price = repair.new_part.price
      paid_to_others = repair.job.steps.sum(step => @paid_to_others(index, step))
      prove paid_to_others == @ledger.paid_elsewhere(index)
      shared = min(account.unpaid(), paid_to_others)
      Figures {
        booked: repair.job.booked,
        over_standard: account.unpaid() - shared,
        shared,
        allowed: account.total(),
        parts_asked: price,
        parts_due: price,
      }
    }
  }
}

// The minutes of a step that are paid under repairs other than this one.
pub fn Settlement.paid_to_others(self, index: Size, step: Step) -> Int {
  step.minutes - @ledger.room(step) - @ledger.accounts[index].paid_for(step)
}

pub fn Settlement.total(self) -> Figures {
  claim result.adds_up(@rulings, @ledger.accounts)

  // The amount due has the new part of each accepted repair, and pays for a step once at most,
  // however many of those repairs did it.
  claim result.due().units <= @rulings.sum(cents_due_for_part) + cents_for(once_each(@rulings))

  // The distributor never pays more than it was asked for, and never charges the garage.
  claim 0 <= result.due() <= result.asked()

  var sum = Figures {}
  for index in 0..@rulings.size {
    invariant sum.adds_up(@rulings[..index], @ledger.accounts[..index])
    invariant 0 <= sum.allowed <= sum.booked and 0 <= sum.parts_due <= sum.parts_asked

    sum = sum.plus(@figures(index))
  }

  proof pays_each_step_once(self)
  sum
}

fn Figures.plus(self, other: Figures) -> Figures {
  Figures {
    booked: @booked + other.booked,
    refused: @refused + other.refused,
    over_standard: @over_standard + other.over_standard,
    shared: @shared + other.shared,
    allowed: @allowed + other.allowed,
    parts_asked: @parts_asked + other.parts_asked,
    parts_due: @parts_due + other.parts_due,
  }
}

// The standard time of all the steps that accepted repairs did, with each step counted once.
spec fn once_each(rulings: [Ruling]) -> Int { Step.all.sum(step => time_once(step, rulings)) }

spec fn time_once(step: Step, rulings: [Ruling]) -> Int {
  is_done = any ruling in rulings { ruling is :accepted(repair) and repair.job.steps.has(step) }
  if is_done { step.minutes } else { 0 }
}

// Each figure counts every repair once.
spec fn Figures.adds_up(self, rulings: [Ruling], accounts: [Account]) -> Bool {
  @booked == rulings.sum(time_booked)
    and @refused == rulings.sum(time_refused)
    and @over_standard == rulings.sum(time_over_standard)
    and @allowed == accounts.sum(paid_to)
    and @shared == @booked - @refused - @over_standard - @allowed
    and @parts_asked.units == rulings.sum(cents_asked_for_part)
    and @parts_due.units == rulings.sum(cents_due_for_part)
}

pub spec fn time_booked(ruling: Ruling) -> Int {
  if ruling is :accepted(repair) | :refused(repair, _) { repair.job.booked } else { 0 }
}

pub spec fn time_refused(ruling: Ruling) -> Int {
  if ruling is :refused(repair, _) { repair.job.booked } else { 0 }
}

pub spec fn time_over_standard(ruling: Ruling) -> Int {
  if ruling is :accepted(repair) { max(0, repair.job.booked - standard_time(repair)) } else { 0 }
}

spec fn standard_time(repair: Repair) -> Int { repair.job.steps.sum(step => step.minutes) }

pub spec fn cents_asked_for_part(ruling: Ruling) -> Int {
  if ruling is :accepted(repair) | :refused(repair, _) { repair.new_part.price.units } else { 0 }
}

pub spec fn cents_due_for_part(ruling: Ruling) -> Int {
  if ruling is :accepted(repair) { repair.new_part.price.units } else { 0 }
}
