test "what's left or overdrawn by under half a cent is used up, and half a cent isn't" {
  (left, almost, half) = (of(5), cent / 1000 * 499, cent / 2)
  expect taken(left, each(left - almost, left, left + almost)) == left
  expect taken(left, left - half) == left - half
  expect taken(left, left + half) is none
}

test "a float's error doesn't make half a cent into less" {
  (left, half) = (of(5), cent / 2 - cent / 1_000_000_000)
  expect taken(left, left - half) == left - half and taken(left, left + half) is none
  expect rounded(half) == 0.01 and rounded(cent / 1000 * 499) == 0
}

test "whole cents are the same as fine amounts and as floats" (amount: Amount) {
  exact = of(amount)
  expect [rounded_down(exact), rounded(exact), rounded_up(exact)] == [amount, amount, amount]
  expect float_dollars(exact) == F64(amount) and times(amount, 1) == exact
}

test "a fraction of a cent is kept" {
  expect times(0.03, 0.25) == cent / 4 * 3 and float_dollars(of(2) + cent / 2) == 2.005
  expect times(1_000_000_000_000, each(1e5, F64.infinity())) is none
}

test "an amount is split in proportion, however large it is and however small the proportions" {
  scale = each(1.0, F64(1).ldexp(-1060))
  parts = split(1_000_000_000_000, [scale, 7 * scale, scale])
  ninth = of(1_000_000_000_000) / 9
  expect parts == [ninth + 1, 7 * ninth, ninth]
}
