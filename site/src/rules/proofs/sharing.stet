// What the search for a shift knows, and why the sharing ends. Each round either pays more, or
// brings the nearest step that has room one shift closer to a repair with unpaid time.
part of sharing

// Every wanted step is paid in full. They include all the steps of each repair that has unpaid
// time, or that's paid for one of the first `count` of them.
spec fn has_searched(ledger: Ledger, wanted: [Step], count: Int) -> Bool {
  0 <= count <= wanted.size
    and wanted.all_distinct(step => step)
    and (every step in wanted { spent_on(step, ledger.accounts) == step.minutes })
    and every account in ledger.accounts {
      is_within(account, wanted)
        or (paid_to(account) == account.job.booked
          and every i in 0..count { account.paid_for(wanted[i]) == 0 })
    }
}

// The search has taken up `from`, and has been through this many accounts for it.
spec fn is_partway(ledger: Ledger, wanted: [Step], at: Int, from: Step, seen: Int) -> Bool {
  has_searched(ledger, wanted, at)
    and is_nearest_first(ledger, wanted)
    and wanted.get(at) == from
    and 0 <= seen <= ledger.accounts.size
    and every account in ledger.accounts[..seen] {
      account.paid_for(from) == 0 or is_within(account, wanted)
    }
}

proof fn starts_the_search(ledger: Ledger, wanted: [Step]) {
  require every index in 0..ledger.accounts.size { ledger.is_settled(index) }
  require wanted.all_distinct(step => step)
  require every step: Step { wanted.has(step) == is_short_of(step, ledger) }
  claim has_searched(ledger, wanted, 0) and is_nearest_first(ledger, wanted)

  prove every index, account in ledger.accounts {
    ledger.is_settled(index)
      and if paid_to(account) < account.job.booked { is_within(account, wanted) }
  }

  starts_nearest_first(ledger, wanted)
}

// A repair with unpaid time wants the step, or would after at most this many shifts.
spec fn is_near(step: Step, ledger: Ledger, shifts: Int) -> Bool {
  decreases max(shifts, 0)

  if shifts <= 0 { return shifts == 0 and is_short_of(step, ledger) }
  is_near(step, ledger, shifts - 1) or any from: Step {
    is_near(from, ledger, shifts - 1) and can_shift(from, step, ledger)
  }
}

spec fn is_short_of(step: Step, ledger: Ledger) -> Bool {
  any account in ledger.accounts {
    paid_to(account) < account.job.booked and account.job.steps.has(step)
  }
}

spec fn can_shift(from: Step, to: Step, ledger: Ledger) -> Bool {
  any account in ledger.accounts { account.paid_for(from) > 0 and account.job.steps.has(to) }
}

spec fn has_room_within(ledger: Ledger, shifts: Int) -> Bool {
  any step: Step {
    is_near(step, ledger, shifts) and spent_on(step, ledger.accounts) < step.minutes
  }
}

// The fewest shifts that lead to a step with room. No way there is longer than the list of steps.
spec fn distance_to_room(ledger: Ledger) -> Int {
  claim 0 <= result <= Step.all.size
  claim result == Step.all.size or has_room_within(ledger, result)
  claim every shifts in 0..result { not has_room_within(ledger, shifts) }

  range_list(0, Step.all.size).find_where(shifts => has_room_within(ledger, shifts))
    else Step.all.size
}

// The standard time that's left, over all the steps.
spec fn room_in_all(ledger: Ledger) -> Int {
  claim result >= 0

  proof pays_only_for_steps(ledger)

  Step.all.sum(step => step.minutes) - ledger.paid_in_all()
}

proof fn stays_near(step: Step, ledger: Ledger, fewer: Int, more: Int) {
  require is_near(step, ledger, fewer) and fewer <= more
  claim is_near(step, ledger, more)
  decreases more - fewer

  if fewer < more { stays_near(step, ledger, fewer, more - 1) }
}

// Each wanted step comes after all the steps that are nearer than it is.
spec fn is_nearest_first(ledger: Ledger, wanted: [Step]) -> Bool {
  opaque

  (every at in 0..wanted.size { is_near(wanted[at], ledger, at) }) and every at in 0..wanted.size {
    every shifts in 0..=Step.all.size {
      is_near(wanted[at], ledger, shifts) or has_all_within(ledger, wanted[..at], shifts)
    }
  }
}

spec fn has_all_within(ledger: Ledger, steps: [Step], shifts: Int) -> Bool {
  every step: Step {
    if is_near(step, ledger, shifts) { steps.has(step) }
  }
}

proof fn starts_nearest_first(ledger: Ledger, wanted: [Step]) {
  require every step in wanted { is_short_of(step, ledger) }
  claim is_nearest_first(ledger, wanted)

  prove every at in 0..wanted.size { is_near(wanted[at], ledger, at) } by {
    stays_near(wanted[at], ledger, 0, at)
  }

  prove every at in 0..wanted.size {
    every shifts in 0..=Step.all.size { is_near(wanted[at], ledger, shifts) }
  }
}

// By the time that the search takes up a step, it has found all that are as near as that one.
proof fn has_found_the_nearer(ledger: Ledger, wanted: [Step], at: Int, shifts: Int) {
  require has_searched(ledger, wanted, at) and is_nearest_first(ledger, wanted)
  require at < wanted.size
    and 0 <= shifts <= Step.all.size
    and not is_near(wanted[at], ledger, shifts - 1)
  claim has_all_within(ledger, wanted, shifts)

  prove every step: Step {
    if is_short_of(step, ledger) { wanted.has(step) }
  }

  prove has_all_within(ledger, wanted[..at], shifts - 1)
  prove every from in wanted[..at] {
    every to: Step {
      if can_shift(from, to, ledger) { wanted.has(to) }
    }
  }

  prove every step: Step {
    if is_near(step, ledger, shifts) { wanted.has(step) }
  }
}

proof fn stays_nearest_first(ledger: Ledger, wanted: [Step], at: Int, index: Int, to: Step) {
  require has_searched(ledger, wanted, at) and is_nearest_first(ledger, wanted)
  require at < wanted.size and 0 <= index < ledger.accounts.size
  require ledger.accounts[index].paid_for(wanted[at]) != 0
    and ledger.accounts[index].job.steps.has(to)
  claim is_nearest_first(ledger, wanted + [to])

  // The new step is one shift beyond the one that's being taken up.
  prove is_near(to, ledger, at + 1)

  stays_near(to, ledger, at + 1, wanted.size)
  prove every shifts in 0..=Step.all.size {
    is_near(to, ledger, shifts) or has_all_within(ledger, wanted, shifts)
  } by {
    if not is_near(wanted[at], ledger, shifts - 1) {
      has_found_the_nearer(ledger, wanted, at, shifts)
    }
  }

  prove every i in 0..=wanted.size { identical((wanted + [to])[..i], wanted[..i]) }
}

// Every step that has been found is full, so the one being taken up is nearer than any room.
proof fn is_nearer_than_room(ledger: Ledger, wanted: [Step], at: Int) {
  require has_searched(ledger, wanted, at) and is_nearest_first(ledger, wanted) and at < wanted.size
  claim is_near(wanted[at], ledger, distance_to_room(ledger) - 1)

  spec distance = distance_to_room(ledger)
  if distance == Step.all.size {
    pigeonhole_in_range(wanted, step => Int(step), 0, Step.all.size)
    stays_near(wanted[at], ledger, at, distance - 1)
  } else if not is_near(wanted[at], ledger, distance - 1) {
    has_found_the_nearer(ledger, wanted, at, distance)
  }
}

// Freeing a step only cuts the ways that went through it, and those reach it first.
proof fn is_still_near(before: Ledger, after: Ledger, freed: Step, shifts: Int) {
  require after.only_moves(before, freed)
  claim is_near(freed, after, shifts) or every step: Step {
    if is_near(step, before, shifts) { is_near(step, after, shifts) }
  }

  decreases max(shifts, 0)

  if shifts > 0 {
    is_still_near(before, after, freed, shifts - 1)
    prove every from: Step {
      every to: Step {
        if from != freed and can_shift(from, to, before) { can_shift(from, to, after) }
      }
    }
  } else {
    prove every step: Step {
      if is_short_of(step, before) { is_short_of(step, after) }
    }
  }
}

proof fn brings_room_nearer(before: Ledger, after: Ledger, freed: Step) {
  require is_near(freed, before, distance_to_room(before) - 1)
  claim if after.only_moves(before, freed) and spent_on(freed, after.accounts) < freed.minutes {
    distance_to_room(after) < distance_to_room(before)
  }

  if after.only_moves(before, freed) {
    is_still_near(before, after, freed, distance_to_room(before) - 1)
  }
}
