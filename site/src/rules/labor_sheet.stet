// The steps of a visit, set against the accepted repairs that did them.
import ./catalog { Kind }
import ./ledger { spent_on }
import ./settlement { Settlement }
import ./steps { Step, standard_minutes }

// What one repair gets for one step.
pub type Share = not_done | paid(Int) | paid_elsewhere | not_booked

// The accepted repairs, by their places on the claim. No two are of the same kind.
pub fn accepted(visit: Settlement) -> List<(Size, Kind)> {
  var found = List<(Size, Kind)>()
  for index, ruling in visit.rulings {
    if ruling is :accepted(repair) { found.push((index, repair.old_part.kind)) }
  }

  found
}

// How many of the accepted repairs did a step.
fn times_done(visit: Settlement, step: Step) -> Int {
  visit.ledger.accounts.count(account => account.job.steps.has(step))
}

// A step has a share for each of the payees, who are the accepted repairs.
pub data LaborSheet { payees: List<Payee>, steps: List<StepLine>, standard: Int }
pub data Payee { part: Text, allowed: Int }
pub data StepLine { label: Text, standard: Int, is_shared: Bool, shares: List<Share> }

pub fn labor_sheet(visit: Settlement) -> LaborSheet {
  repairs = accepted(visit)
  steps = Step.all.filter(step => times_done(visit, step) > 0)
  LaborSheet {
    payees: repairs.map(((index, kind)) => Payee {
      part: kind.label,
      allowed: visit.figures(index).allowed,
    }),
    steps: steps.map(step => StepLine {
      label: step.label,
      standard: step.minutes,
      is_shared: times_done(visit, step) > 1,
      shares: repairs.map(((index, _)) => share_of(visit, index, step)),
    }),
    standard: standard_minutes(steps),
  }
}

fn share_of(visit: Settlement, index: Size, step: Step) -> Share {
  require index < visit.ledger.accounts.size

  spec own = visit.ledger.accounts[index]
  spec to_others = spent_on(step, visit.ledger.accounts) - own.paid_for(step)

  // A repair is told that its step is already paid just when other repairs were paid all of it.
  claim (result is :paid_elsewhere) == (own.job.steps.has(step) and to_others == step.minutes)

  account = visit.ledger.accounts[index]
  if not account.job.steps.has(step) { return :not_done }
  if account.paid_for(step) > 0 { return :paid(account.paid_for(step)) }
  if visit.paid_to_others(index, step) == step.minutes { :paid_elsewhere } else { :not_booked }
}
