import json

fn shown_number(typed: Str) -> Text? {
  TypedDetails { customer_number: typed }.read()?.as_typed().customer_number
}

fn shown_iban(typed: Str) -> Text? { TypedDetails { iban: typed }.read()?.as_typed().iban }

test "a customer number keeps its zeros, and loses the spaces around it" {
  expect shown_number(each("004711", " 004711 ", "\u{a0}004711\t")) == "004711"
  expect shown_number("0000") == "0000" and shown_number("1234567890") == "1234567890"
}

test "a customer number is 4 to 10 plain digits" {
  expect shown_number(each("123", "12345678901", "47 11", "K4711", "+4711", "47.11", "٤٧١١"))
    is none
}

test "an IBAN's case and spaces are ignored" {
  typed = each(
    "de89370400440532013000",
    " D e 8 9 37040044 0532013000 ",
    "DE89\u{a0}3704\u{202f}0044\t0532 0130 00",
  )
  expect shown_iban(typed) == "DE89 3704 0044 0532 0130 00"
}

test "an IBAN is DE and 20 digits" {
  typed = each(
    "DE",
    "DE89 3704 0044 0532 0130 0",
    "DE89 3704 0044 0532 0130 000",
    "DE89 0370 4004 4053 2013 000",
    "AT61 1904 3002 3457 3201",
    "GB89 3704 0044 0532 0130 00",
    "DE89 3704 0044 0532 O130 00",
    "DE89-3704-0044-0532-0130-00",
    "DÉ9 3704 0044 0532 0130 00",
  )
  expect shown_iban(typed) is none
}

test "blank details are cleared" {
  expect TypedDetails { customer_number: each("", " "), iban: each("", " \u{a0}") }.read()
    == Details {}
}

// The standard's own test, by long division.
fn leaves_one(account: Str, check: Int) -> Bool {
  var remainder = 0
  for byte in "{account}1314{check.zero_pad(2)}".bytes {
    remainder = (remainder * 10 + Int(byte - '0')) % 97
  }

  remainder == 1
}

fn checks_taken(account: Str) -> List<Int> {
  var taken = List<Int>()
  for check in 0..100 {
    if shown_iban("DE{check.zero_pad(2)}{account}") is not none { taken.push(check) }
  }

  taken
}

type Digit = Int where 0 <= it <= 9

test "an account has one pair of check digits, which is the standard's" (digits: [Digit; 18]) {
  account = digits.map(digit => "{digit}").join("")
  taken = checks_taken(account)
  expect taken.size == 1 and 2 <= taken[0] <= 98 and leaves_one(account, taken[0])
}

test "99, 00 and 01 are turned down, though they leave the same remainder as 02, 97 and 98" {
  for (account, right, wrong) in [
    ("120300000000202051", 2, 99), ("370400440532013050", 97, 0), ("370400440532013032", 98, 1),
  ] {
    expect leaves_one(account, wrong) and checks_taken(account) == [right]
  }
}

test "the lowest and the highest account have their check digits" {
  expect checks_taken("000000000000000000") == [36] and checks_taken("999999999999999999") == [85]
}

test "saved details that would be turned down can't be read back" {
  expect json.try_decode<Details>(`{"customer_number":"0000","iban":"DE02120300000000202051"}`)
    is not none
  expect json.try_decode<Details>(
    each(`{"customer_number":"123"}`, `{"iban":"DE99120300000000202051"}`)
  ) is none
}
