import ./catalog { Kind }
import ./ledger { Minutes }
import ./steps { standard_steps }

fn job(kind: Kind, booked: Minutes) -> Job { Job(booked, standard_steps(kind, :belt)) }

fn allowed(jobs: [Job]) -> List<Int> { share(jobs).accounts.map(account => account.total()) }

test "a step that two repairs share is paid under the first" {
  expect allowed([job(:water_pump, 200), job(:thermostat, 100)]) == [200, 30]
  expect allowed([job(:thermostat, 100), job(:water_pump, 200)]) == [100, 130]
}

test "a garage that has already left out the shared work isn't cut for it again" {
  expect allowed([job(:water_pump, 200), job(:thermostat, 30)]) == [200, 30]
  expect allowed([job(:thermostat, 30), job(:water_pump, 200)]) == [30, 200]
}

test "room is passed along a chain of repairs" {
  jobs = [Job(10, [:lift, :intake]), Job(10, [:intake, :charging_test]), Job(10, [:lift])]

  expect allowed(jobs) == [10, 10, 10]
}

test "a visit with no repairs pays nothing" { expect allowed([]).is_empty() }

// The most that can be paid, found by trying every way to limit each repair either by the time that
// it booked or, with the others so limited, by its steps counted once.
fn most_payable(jobs: [Job]) -> Int {
  var least = Int.max_value()
  for choice in 0..(1 << jobs.size) {
    var booked = 0, steps = Set<Step>()
    for i, one in jobs {
      if (choice >> i) % 2 == 0 {
        booked += one.booked
      } else {
        for step in one.steps { steps.add(step) }
      }
    }

    least =
      min(least, booked + Step.all.sum(step => if steps.has(step) { step.minutes } else { 0 }))
  }

  least
}

test "real jobs are paid the most that the rules allow, in either order" (drawn: [(Kind, u8); 4]) {
  jobs = drawn.map(((kind, booked)) => job(kind, booked))
  expect allowed(jobs).sum() == most_payable(jobs)
  expect allowed(jobs.reversed()).sum() == most_payable(jobs)
}

// With only six steps and little time, these jobs get in each other's way far more than real ones.
test "tangled jobs are paid the most that the rules allow" (drawn: [([Bool; 6], u8); 5]) {
  jobs =
    drawn.map(((did, booked)) => Job(booked % 40, Step.all[..6].filter(step => did[Int(step)])))

  expect allowed(jobs).sum() == most_payable(jobs)
}

// What each repair gets for each step if they simply take turns, and nothing is ever moved.
fn first_come(jobs: [Job]) -> List<List<Int>> {
  var left = Step.all.map(step => step.minutes), rows = List<List<Int>>()
  for one in jobs {
    var time = Int(one.booked), row = List.filled(left.size, 0)
    for step in one.steps {
      minutes = min(time, left[Int(step)])
      row[Int(step)] = minutes
      left[Int(step)] -= minutes
      time -= minutes
    }

    rows.push(row)
  }

  rows
}

test "a step stays with the first repair unless moving it pays more, and nobody loses by a move" (
  drawn: [(Kind, u8); 3],
) {
  jobs = drawn.map(((kind, booked)) => job(kind, booked))
  in_turn = first_come(jobs)
  shared = share(jobs).accounts.map(account => Step.all.map(step => account.paid_for(step)))
  expect (shared == in_turn) == (in_turn.sum(row => row.sum()) == most_payable(jobs))
  for i, row in shared { expect row.sum() >= in_turn[i].sum() }
}

test "the most is paid for every way that three repairs can share three steps" {
  steps: List<Step> = [:pressure_test, :battery, :drain]
  var kinds = List<Job>()
  for choice in 1..8 {
    done = steps.filter(step => (choice >> (steps.find(step) else 0)) % 2 == 1)
    for booked in [3, 10, 17, 30] { kinds.push(Job(booked, done)) }
  }

  for first in kinds {
    for second in kinds {
      for third in kinds {
        expect allowed([first, second, third]).sum() == most_payable([first, second, third])
      }
    }
  }
}
