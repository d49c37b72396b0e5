import random

test "amounts are read as a spreadsheet shows them" {
  expect parse_amount("1250") == 1250
  expect parse_amount("1250.5") == 1250.50
  expect parse_amount("$1,250,000.05") == 1_250_000.05
  expect parse_amount("0") == 0
}

test "an amount that's unclear or out of range is refused" {
  expect parse_amount(each("", "$", "ten", "12,50", "0,500", "1,2345", ",100", "1.234,50")) is none
  expect parse_amount(each("-5", "(5)", "1.005", "1 000", "4.5E+11", "1000000000000.01")) is none
}

test "a point between thousands isn't taken for a decimal point" {
  expect parse_amount(each("285.000", "$1.250")) is none
}

type Digits = Int where 1 <= it <= 15

// How different countries separate thousands, and then cents.
const separators: List<(Text, Text)> = [
  (",", "."),
  ("", "."),
  (".", ","),
  ("", ","),
  (" ", ","),
  ("'", "."),
]

test "however an amount is written, it's read as that amount or refused" (
  seed: u32,
  digits: Digits,
) {
  var rng = random.new(seed)
  step = each(1, 10, 100, 100_000)  // Budgets have many round numbers.
  amount = Usd(0.01) * (rng.below(Int(10).pow(digits)) / step * step)
  (thousands, point) = each(separators)
  (whole, some(cents)) = amount.text().cut('.') else panic("an amount has cents")
  fraction = if cents == "00" and each(true, false) { "" } else { "{point}{cents}" }
  read = parse_amount("{each("", "$")}{whole.with_commas().replace(",", thousands)}{fraction}")
  expect read is none or read == Amount.of(amount)
  if point == "." and thousands != "'" { expect read == Amount.of(amount) }
}

test "an amount that's shown reads back the same" (amount: Amount) {
  expect parse_amount(dollars(amount)) == amount
  expect parse_amount(short_dollars(amount)) == amount
}

test "a rate is a plain number of mills" {
  expect parse_mills("4.123456") == 4.123456
  expect parse_mills(each("", "1.2%", "-1", "1000.1", "1,5", "0.0000001")) is none
}

test "a tax is rounded to the nearest cent" {
  expect tax_on(200_000, 4.5) == 900
  expect tax_on(1, 5) == 0.01
  expect tax_on(1, 4.999999) == 0
  expect tax_on(1_000_000_000_000, 1000) == 1_000_000_000_000
}

test "a share is shown as all or nothing only if it is" {
  expect percent(1, 3) == "33.3%"
  expect percent(0, 0) == "0%" and percent(5, 5) == "100%"
  expect percent(0.01, 500) == "<0.1%" and percent(499.99, 500) == ">99.9%"
}
