// Amounts that are far finer than a cent. Tied money is counted in these, so that adding up many
// sources loses nothing, and it's rounded just once, to be shown.
import ./money { Amount, Usd }

pub type Fine = i128 where it >= 0

pub const cent: Fine = 1_000_000_000_000_000_000

// Shares are worked out in floats, so a difference of less than this is taken for their error.
const noise: Fine = cent / 1_000_000

pub fn of(amount: Usd) -> Fine {
  require amount >= 0

  i128(amount.units) * cent
}

pub fn rounded_down(amount: Fine) -> Usd { Usd.units(Int(amount / cent)) }

pub fn rounded_up(amount: Fine) -> Usd { rounded_down(amount + cent - 1) }

// Half a cent is rounded up.
pub fn rounded(amount: Fine) -> Usd { rounded_down(amount + cent / 2 + noise) }

// Returns what's above the whole cents, coarsely enough that a float's error doesn't break a tie.
pub fn remainder(amount: Fine) -> Int { Int((amount % cent + noise / 2) / noise) }

// For whole cents, this is exactly `F64` of that Usd.
pub fn float_dollars(amount: Fine) -> F64 {
  F64(rounded_down(amount)) + F64(Int(amount % cent)) / F64(Int(cent)) / 100
}

// Returns how much comes off what's left when this much is due, or none if that would overdraw it.
// What's left or overdrawn by under half a cent is exactly used up.
pub fn taken(left: Fine, due: Fine) -> Fine? {
  claim (result is none) == (due - left >= cent / 2 - noise)
  claim if result is some(amount) {
    amount == if left - due < cent / 2 - noise { left } else { due }
  }

  // Nothing is paid for twice, and no more than a crumb is ever forgiven.
  claim if result is some(amount) { amount <= left and 2 * (amount - due).abs() < cent }

  if (left - due).abs() + noise < cent / 2 { left } else if due < left { due } else { none }
}

// Returns a multiple of an amount, or none if that's beyond any budget.
pub fn times(amount: Amount, factor: F64) -> Fine? {
  require factor >= 0

  cents = F64(amount.units) * factor
  whole = try cents.floor().to_int()
  fraction = ((cents - cents.floor()) * F64(Int(cent))).to_int() else panic("it's under a cent")
  i128(whole) * cent + fraction
}

// Divides an amount in these proportions. Equal ones get the same, to far more digits than a float
// has, so they still tie when a tax is divided over what they leave.
pub fn split(amount: Amount, proportions: [F64]) -> List<Fine> {
  require proportions.size > 0
  claim result.size == proportions.size and result.sum() == of(amount)

  // Scaling by a power of two doesn't round.
  (_, exponent) = proportions.sum().frexp()
  weights =
    proportions.map(part => part.ldexp(62 - exponent).to_int() else panic("it's under 2^62"))
  whole = weights.sum()
  var parts: List<Fine> = weights.map(weight => {
    product = i128(amount.units) * weight
    Fine(product / whole * cent + product % whole * cent / whole)
  })

  parts[0] += of(amount) - parts.sum()
  parts
}
