// Amounts and tax rates, as people type them and read them.

pub type Usd = Decimal(2)

// An amount from the data. The limit is far above any local budget, and keeps the arithmetic exact.
pub type Amount = Usd where 0 <= it <= 1_000_000_000_000

pub type Rate = Decimal(6)

// Dollars of tax for each $1,000 of value. At 1,000 mills, a tax would take a home's whole value.
pub type Mills = Rate where 0 <= it <= 1000

// A spreadsheet drops digits when it saves a number as 4.5E+11, so that form is refused.
fn is_plain_number(text: Str) -> Bool { text.bytes.all(byte => byte.is_digit() or byte == '.') }

// Reads an amount such as 1250, 1250.5 or $1,250.50.
pub fn parse_amount(text: Str) -> Amount? {
  (whole, cents) = text.trim_prefix("$").cut('.')
  digits = whole.replace(",", "")

  // A comma anywhere but between thousands may be a decimal comma, so 12,50 isn't read as 1250.
  if whole != digits and whole != digits.with_commas() { return none }
  if whole != digits and digits.starts_with("0") { return none }

  // Likewise, a point with more than cents after it may be between thousands, as in 285.000.
  if cents is some(places) and places.size > 2 { return none }

  number = if cents is some(places) { "{digits}.{places}" } else { digits }
  if is_plain_number(number) { Amount.of(try Usd.read(number)) } else { none }
}

pub fn parse_mills(text: Str) -> Mills? {
  if is_plain_number(text) { Mills.of(try Rate.read(text)) } else { none }
}

// Returns the tax on a value, to the nearest cent. Half a cent is rounded up.
pub fn tax_on(value: Amount, mills: Mills) -> Amount {
  // A Mills counts millionths of a mill, and a mill is a thousandth of the value.
  claim result.units == (value.units * mills.units + 500_000_000) / 1_000_000_000

  value.mul_div(mills.units, 1_000_000_000, :half_up) else never
}

pub fn dollars(amount: Usd) -> Text { "${amount.text().with_commas()}" }

// Like `dollars`, but leaves out the cents if there are none.
pub fn short_dollars(amount: Usd) -> Text { dollars(amount).trim_suffix(".00") }

// Shows a share to a tenth of a percent. It's 0% or 100% only if that's exact.
pub fn percent(part: Usd, whole: Usd) -> Text {
  require 0 <= part <= whole

  if part == 0 { return "0%" }
  if part == whole { return "100%" }
  match part.units.mul_div(1000, whole.units, :half_up) else never {
    0 => "<0.1%"
    1000 => ">99.9%"
    tenths => "{tenths / 10}.{tenths % 10}%"
  }
}

pub fn mills_text(mills: Mills) -> Text {
  if mills == 1 { "1 mill" } else { "{mills.text().without_trailing_zeros()} mills" }
}
