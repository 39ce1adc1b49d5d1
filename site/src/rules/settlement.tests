import ./cars { Car }
import ./catalog { Part }
import ./cover { Life, Reading }
import ./helpers { day }
import ./ledger { Minutes }
import ./steps { standard_minutes, standard_steps }

// A repair on a diesel from 2016, whose part failed after a year and `km` kilometers.
fn repair(old_part: Part, new_part: Part, booked: Minutes, km: Int = 20_000) -> Repair {
  Repair {
    car: Car { engine: :d20, built_on: day("2016-04-12") },
    old_part,
    new_part,
    life: Life {
      fitted: Reading { date: day("2025-06-01"), km: 100_000 },
      failed: Reading { date: day("2026-06-01"), km: 100_000 + km },
    },
    job: Job(booked, standard_steps(old_part.kind, :belt)),
  }
}

test "time is cut for going over the standard, and for work that's shared" {
  visit = settle([repair(:wp2041, :wp2186, 225), repair(:th3105, :th3220, 110)])
  expect visit.total() == Figures {
    booked: 335,
    over_standard: 35,
    shared: 70,
    allowed: 230,
    parts_asked: 123.50,
    parts_due: 123.50,
  }

  expect visit.total().asked() == 626.00 and visit.total().due() == 468.50
}

test "a successor that doesn't fit is refused, with its labor" {
  visit = settle([repair(:wp2041, :wp2310, 200)])
  expect visit.rulings is [:refused(_, [:new_part_misfit])]
  expect visit.total() == Figures { booked: 200, refused: 200, parts_asked: 118.00 }
}

test "a refusal gives every reason" {
  visit = settle([repair(:wp2310, :wp4415, 200, km: 70_000)])
  expect visit.rulings is [:refused(_, [:too_far, :old_part_misfit, :new_part_misfit])]
}

test "a refused repair doesn't take shared steps from an accepted one" {
  visit = settle([repair(:wp2041, :wp2186, 200, km: 70_000), repair(:th3105, :th3220, 100)])
  expect visit.figures(0).allowed == 0 and visit.figures(1).allowed == 100
  expect visit.total().refused == 200
}

test "a second claim for the same kind of part is refused, unless the first was" {
  pump = repair(:wp2041, :wp2186, 200)
  expect settle([pump, pump]).rulings is [:accepted(_), :refused(_, [:already_claimed])]
  expect settle([repair(:wp2041, :wp2310, 200), pump]).rulings is [:refused(_, _), :accepted(_)]
}

test "an incomplete repair counts for nothing" { expect settle([none]).total() == Figures {} }

test "each cut is what its reason says" (drawn: [(Part, u8); 5]) {
  visit = settle(drawn.map(((part, booked)) => some(repair(part, part, booked))))
  for index, ruling in visit.rulings {
    :accepted(one) = ruling else continue
    figures = visit.figures(index)
    standard = standard_minutes(one.job.steps)
    expect figures.over_standard == max(0, one.job.booked - standard)
    expect figures.shared == min(one.job.booked, standard) - figures.allowed
    expect figures.shared >= 0
  }
}
