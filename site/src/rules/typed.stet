// Reads the numbers and registrations that a mechanic types.
import unicode
import ./catalog { Euros }
import ./chars { keep_chars }
import ./cover { Km }
import ./ledger { Minutes }

// A registration's letters and digits, without their case. Unicode counts a few invisible
// characters as letters, and may write Ö as an O and its dots, so those are dealt with first.
pub fn plate_key(plate: Str) -> Text {
  visible = keep_chars(plate, char => not unicode.is_default_ignorable(char))
  unicode.name_key(keep_chars(unicode.nfc(visible), is_letter_or_digit))
}

fn is_letter_or_digit(char: Char) -> Bool { unicode.is_letter(char) or unicode.is_digit(char) }

// Thousands may be set off in the German way or the English one, as in 84.200 or 84,200. Anything
// that might be a fraction, such as 84.2, 0,500 or 1.084,200, isn't guessed at.
pub fn read_km(typed: Str) -> Km? {
  text = without_unit(typed, "km")
  separator: u8 = if text.has('.') { '.' } else if text.has(',') { ',' } else { ' ' }
  groups = text.split(separator).list()
  if groups.size > 1 and not are_thousands(groups) { return none }

  Km.of(try groups.join("").parse_digits(10))
}

fn are_thousands(groups: [Str]) -> Bool {
  groups[0].size is 1..=3 and groups[0] != "0" and groups[1..].all(group => group.size == 3)
}

pub fn read_minutes(typed: Str) -> Minutes? {
  Minutes.of(try without_unit(typed, "min").parse_digits(10))
}

// The cents come after a comma or a point. Thousands aren't set off, so 1.234 isn't guessed at.
pub fn read_euros(typed: Str) -> Euros? {
  text = without_unit(typed, "€").replace(",", ".")
  digits = (text.strip_prefix("€") else text).trim()
  (whole, cents) = digits.cut('.')
  if (cents else "").size > 2 or not (whole + (cents else "")).bytes.all(byte => byte.is_digit()) {
    return none
  }

  Euros.read(digits)
}

fn without_unit(typed: Str, unit: Str) -> Text {
  text = unicode.trim(typed).lower_ascii()
  (text.strip_suffix(unit) else text).trim()
}

test "a mileage can have separators and a unit" {
  expect read_km(each("84200", "84.200", "84,200", "84 200", " 84200 km", "84.200KM")) == 84_200
  expect read_km("1.084.200") == 1_084_200
  expect read_km("0") == 0
}

test "a mileage that could be misread is turned down" {
  expect read_km(each("", "km", "84.2", "84,20", "8420.000", ".200", "-5", "84k", "10000000"))
    is none
  expect read_km("99999999999999999999999") is none
}

test "a fraction with three places isn't taken for thousands" {
  expect read_km(each("0,500", "0.084", "1.084,200", "8,420.000", "1 084,200")) is none
}

test "every mileage reads back, however its thousands are set off" (km: Km) {
  expect read_km(km.with_commas().replace(",", each("", ".", ",", " ")) + each("", " km")) == km
}

test "an odometer can be copied with its leading zeros, up to its last digit" {
  expect read_km(each("084200", "084.200")) == 84_200
  expect read_km("9.999.999") == 9_999_999
}

test "every time reads back" {
  for minutes in 0..=9999 { expect read_minutes("{minutes}") == minutes }
}

test "a time is in whole minutes" {
  expect read_minutes(each("95", " 95 min")) == 95
  expect read_minutes(each("", "1.5", "1:30", "2h", "-5", "10000")) is none
}

test "every amount reads back, with a comma or a point" (cents: u32) {
  typed = "{cents / 100}{each(",", ".")}{(cents % 100).zero_pad(2)}"
  expect read_euros(typed)?.units == Int(cents)
}

test "an amount can have fewer decimals, and a euro sign" {
  expect read_euros(each("68.5", "68,5", " 068,50 ", "€68.50", "68,50 €")) == 68.50
  expect read_euros("400") == 400.00
}

test "an amount that could be misread is turned down" {
  expect read_euros(each("", ",", "€", "-5", "+5", "1e2", "1.e2", "1.2.3", "99999999999999999999"))
    is none
  expect read_euros(each("1.234", "1,000", "1 234", "1.234,50", "1,234.50")) is none
}
