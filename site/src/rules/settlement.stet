// What the distributor pays for one visit, and how that differs from what the garage asked for.
import ./catalog { Euros }
import ./ledger { Account, Job, Ledger, accounts_for_standard_time, paid_to }
import ./ruling { Repair, Ruling, is_right, meets_terms, rule_on_all }
import ./sharing { share }
import ./steps { Step }

pub const minute_rate: Euros = 1.50

// There's a ruling and an account for each repair. Only `settle` makes one of these.
pub type Settlement { pub readonly rulings: List<Ruling>, pub readonly ledger: Ledger }
  claim @ledger.is_for(@rulings.map(job_to_pay))
  claim every i in 0..@rulings.size { @ledger.is_settled(i) }

// A repair that isn't accepted has no steps, so it can't take a shared one from a repair that is.
fn job_to_pay(ruling: Ruling) -> Job {
  if ruling is :accepted(repair) { repair.job } else { Job(0, []) }
}

pub fn settle(entered: [Repair?]) -> Settlement {
  claim result.rulings.size == entered.size
  claim every i in 0..entered.size { is_right(result.rulings[i], entered[i], result.rulings[..i]) }
  claim every i in 0..entered.size { result.ledger.is_settled(i) }

  // The distributor never pays for labor on a repair that's outside the terms.
  claim every i in 0..entered.size {
    paid_to(result.ledger.accounts[i]) <= 0 or (entered[i] is some(repair) and meets_terms(repair))
  }

  rulings = rule_on_all(entered)
  ledger = share(rulings.map(job_to_pay))
  Settlement { rulings, ledger }
}

// The figures for one repair, or for a whole visit. Times are in minutes.
pub data Figures {
  booked: Int = 0,
  refused: Int = 0,
  over_standard: Int = 0,
  shared: Int = 0,
  allowed: Int = 0,
  parts_asked: Euros = 0,
  parts_paid: Euros = 0,
}

pub fn labor_cost(minutes: Int) -> Euros { minute_rate * minutes }

pub fn Figures.asked(self) -> Euros { @parts_asked + labor_cost(@booked) }

pub fn Figures.paid(self) -> Euros { @parts_paid + labor_cost(@allowed) }

spec fn standard_time(repair: Repair) -> Int { repair.job.steps.sum(step => step.minutes) }

pub fn Settlement.figures(self, index: Size) -> Figures {
  require index < @rulings.size

  // Each minute that was booked is either allowed or cut for a reason.
  claim result.booked == result.allowed + result.refused + result.over_standard + result.shared
  claim result.allowed == paid_to(@ledger.accounts[index])
  claim result.parts_paid
    == if @rulings[index] is :accepted(repair) { repair.new_part.price } else { 0 }

  // Time beyond the standard is cut as that, and the rest of a cut is for shared work.
  claim match @rulings[index] {
    :incomplete => result == Figures {}
    :refused(repair, _) => result == Figures {
      booked: repair.job.booked,
      refused: repair.job.booked,
      parts_asked: repair.new_part.price,
    }
    :accepted(repair) => result.booked == repair.job.booked
      and result.parts_asked == repair.new_part.price
      and result.refused == 0
      and result.over_standard == max(0, result.booked - standard_time(repair))
      and result.shared == min(result.booked, standard_time(repair)) - result.allowed
  }

  // A garage is only told that it claimed time twice if other repairs were paid that much for the
  // same steps.
  claim 0 <= result.shared <= @ledger.paid_elsewhere(index)
  claim result.allowed >= 0

  proof accounts_for_standard_time(@ledger, index)
  match @rulings[index] {
    :incomplete => Figures {}
    :refused(repair, _) => {
      booked = repair.job.booked
      Figures { booked, refused: booked, parts_asked: repair.new_part.price }
    }
    :accepted(repair) => {
      account = @ledger.accounts[index]
      price = repair.new_part.price
      paid_to_others = repair.job.steps.sum(step => @paid_to_others(index, step))
      prove paid_to_others == @ledger.paid_elsewhere(index)
      shared = min(account.unpaid(), paid_to_others)
      Figures {
        booked: repair.job.booked,
        over_standard: account.unpaid() - shared,
        shared,
        allowed: account.total(),
        parts_asked: price,
        parts_paid: price,
      }
    }
  }
}

// The minutes of a step that are paid under repairs other than this one.
pub fn Settlement.paid_to_others(self, index: Size, step: Step) -> Int {
  step.minutes - @ledger.room(step) - @ledger.accounts[index].paid_for(step)
}

pub fn Settlement.total(self) -> Figures {
  var sum = Figures {}
  for index in 0..@rulings.size { sum = sum.plus(@figures(index)) }
  sum
}

fn Figures.plus(self, other: Figures) -> Figures {
  Figures {
    booked: @booked + other.booked,
    refused: @refused + other.refused,
    over_standard: @over_standard + other.over_standard,
    shared: @shared + other.shared,
    allowed: @allowed + other.allowed,
    parts_asked: @parts_asked + other.parts_asked,
    parts_paid: @parts_paid + other.parts_paid,
  }
}
