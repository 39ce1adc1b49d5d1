// The garage's customer number and IBAN, by which Falkenrath books a claim and pays it.
import json { Json }
import unicode
import ./chars { keep_chars }
import ./gaps { Gap, check }

fn is_customer_number(text: Str) -> Bool {
  4 <= text.size <= 10 and text.bytes.all(byte => byte.is_digit())
}

fn has_german_shape(iban: Str) -> Bool {
  iban.size == 22 and iban.starts_with("DE") and iban.bytes[2..].all(byte => byte.is_digit())
}

// The standard reads the account's digits, then DE as 1314 and then 00, as one number. The check
// digits are 98 less its remainder by 97, so 00, 01 and 99 are never right.
fn is_iban(text: Str) -> Bool {
  claim result == passes_the_standard(text)

  if not has_german_shape(text) { return false }
  account = text.bytes[4..].parse_digits(10) else return false
  text.bytes[2..4].parse_digits(10) == 98 - (account % 97 * 1_000_000 + 1314_00) % 97
}

// The standard's own test: with its first four characters moved to the end, it leaves 1.
spec fn passes_the_standard(text: Str) -> Bool {
  text.size == 22
    and text.starts_with("DE")
    and (every byte in text.bytes[2..] { '0' <= byte <= '9' })
    and text.bytes[2..4].parse_digits(10) is some(check_digits)
    and text.bytes[4..].parse_digits(10) is some(account)
    and 2 <= check_digits <= 98
    and (account * 1_000_000 + 1314_00 + check_digits) % 97 == 1
}

pub type CustomerNumber = Text where is_customer_number(it)

// It's kept in capitals, without spaces.
pub type Iban = Text where is_iban(it)

pub data Details { customer_number: CustomerNumber? = none, iban: Iban? = none }
pub Details is Json

pub data TypedDetails { customer_number: Text = "", iban: Text = "" }

// In capitals and without spaces, including the unusual ones that a pasted IBAN may have.
fn compact_iban(typed: Str) -> Text { keep_chars(typed.upper_ascii(), char => not char.is_space()) }

pub fn in_fours(iban: Iban) -> Text {
  "{iban[..4]} {iban[4..8]} {iban[8..12]} {iban[12..16]} {iban[16..20]} {iban[20..]}"
}

pub fn Details.as_typed(self) -> TypedDetails {
  TypedDetails { customer_number: @customer_number else "", iban: @iban.map(in_fours) else "" }
}

spec fn TypedDetails.takes_number(self) -> Bool {
  number = unicode.trim(@customer_number)
  number.size is 0 | 4..=10 and every byte in number.bytes { '0' <= byte <= '9' }
}

spec fn TypedDetails.takes_iban(self) -> Bool {
  compact_iban(@iban).is_empty() or passes_the_standard(compact_iban(@iban))
}

pub fn TypedDetails.mistakes(self) -> List<Gap> {
  claim result.any(gap => gap.field == :customer_number) == not @takes_number()
  claim result.any(gap => gap.field == :iban) == not @takes_iban()
  claim every gap in result { gap.mistake is not none }

  check(:customer_number, mistakes: [number_mistake(unicode.trim(@customer_number))])
    + check(:iban, mistakes: [iban_mistake(compact_iban(@iban))])
}

fn number_mistake(number: Str) -> Text? {
  if number.is_empty() or is_customer_number(number) { return none }
  "Give 4 to 10 digits, and nothing else."
}

fn iban_mistake(iban: Str) -> Text? {
  if iban.is_empty() or is_iban(iban) { return none }
  if not has_german_shape(iban) { return "Give a German IBAN, which is DE and 20 digits." }
  "The check digits don't match, so look for a wrong or swapped digit."
}

// Returns none if either field has a mistake.
pub fn TypedDetails.read(self) -> Details? {
  claim (result is not none) == (@takes_number() and @takes_iban())

  // Each is just what was typed, and is only cleared if that was blank.
  claim if result is some(details) {
    (details.customer_number else "") == unicode.trim(@customer_number)
      and (details.iban else "") == compact_iban(@iban)
  }

  if not @mistakes().is_empty() { return none }
  Details {
    customer_number: CustomerNumber.of(unicode.trim(@customer_number)),
    iban: Iban.of(compact_iban(@iban)),
  }
}
