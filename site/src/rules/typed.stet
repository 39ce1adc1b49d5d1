// Reads the numbers that a mechanic types.
import unicode
import ./cover { Km }
import ./ledger { Minutes }

// Thousands may be set off in the German way or the English one, as in 84.200 or 84,200. Anything
// that might be a fraction, such as 84.2, isn't guessed at.
pub fn read_km(typed: Str) -> Km? {
  spaced = without_unit(typed, "km").replace(".", " ").replace(",", " ")
  groups = spaced.split(' ').list()
  if groups.size > 1
      and (groups[0].size is not 1..=3 or groups[1..].any(group => group.size != 3)) {
    return none
  }

  Km.of(try groups.join("").parse_digits(10))
}

pub fn read_minutes(typed: Str) -> Minutes? {
  Minutes.of(try without_unit(typed, "min").parse_digits(10))
}

fn without_unit(typed: Str, unit: Str) -> Text {
  text = unicode.trim(typed).lower_ascii()
  (text.strip_suffix(unit) else text).trim()
}

test "a mileage can have separators and a unit" {
  expect read_km(each("84200", "84.200", "84,200", "84 200", " 84200 km", "84.200KM")) == 84_200
  expect read_km("1.084.200") == 1_084_200
  expect read_km("0") == 0
}

test "a mileage that could be misread is turned down" {
  expect read_km(each("", "km", "84.2", "84,20", "8420.000", ".200", "-5", "84k", "10000000"))
    is none
  expect read_km("99999999999999999999999") is none
}

test "a time is in whole minutes" {
  expect read_minutes(each("95", " 95 min")) == 95
  expect read_minutes(each("", "1.5", "1:30", "2h", "-5", "10000")) is none
}
