// The numbers that sent claims get, which start again each year.
import json { Json }

pub data Number { year: Int, serial: Int }

pub fn Number.label(self) -> Text { "{@year}-{@serial.zero_pad(3)}" }

// The last serial that was given in each year. It's kept apart from the claims, so that a number
// isn't freed when its claim is withdrawn or deleted.
pub type Numbers { last_serials: Map<Int, Int> = Map() }
  claim every method {
    every number: Number {
      if old @has_given(number) { @has_given(number) }
    }
  }

pub Numbers is Json

pub fn Numbers.new() -> Numbers { Numbers {} }

fn Numbers.last_in(self, year: Int) -> Int { @last_serials.get(year) else 0 }

pub spec fn Numbers.has_given(self, number: Number) -> Bool {
  number.serial <= @last_in(number.year)
}

// The number is new to `spare` as well, which is another record of those that were given.
pub fn Numbers.give(edit self, year: Int, spare: Numbers) -> Number {
  claim result.year == year and @has_given(result)
  claim not old @has_given(result) and not spare.has_given(result)

  // None is skipped.
  claim result.serial - 1 == old @last_in(year) or result.serial - 1 == spare.last_in(year)

  number = Number { year, serial: max(@last_in(year), spare.last_in(year)) + 1 }
  @note(number)
  number
}

pub fn Numbers.note(edit self, given: Number) {
  claim @has_given(given)

  @last_serials[given.year] = max(@last_in(given.year), given.serial)
}

test "each year has its own count, also if the clock is put back" {
  var numbers = Numbers(), given = List<Text>()
  for year in [2027, 2027, 2028, 2027] { given.push(numbers.give(year, Numbers()).label()) }
  expect given == ["2027-001", "2027-002", "2028-001", "2027-003"]
}

expect Number { year: 2027, serial: 1000 }.label() == "2027-1000"
