import ./fixtures { AreaNumber, TaxingDistrict, area_id, region_of }

// A county covers areas 0 and 1, and passes a quarter of its money to a city that covers area 0.
// Nothing covers area 2. Each payment is written as tax>service=amount.
fn payments_in(area: AreaNumber, value: Amount) -> Text {
  region = region_of(
    [:spend(0, 0, 75), :pass(0, 1, 25), :spend(1, 1, 50), :spend(1, 2, 50)],
    [
      TaxingDistrict { areas: [0, 1], fund: 0, mills: 4 },
      TaxingDistrict { areas: [0], fund: 1, mills: 2 },
    ],
  )
  bill_for(region, area_id(region, area), value).payments
    .map(payment => "{Int(payment.tax)}>{Int(payment.service)}={payment.amount}")
    .join(" ")
}

test "a home pays every district that covers it" {
  expect payments_in(0, 100_000) == "0>0=300.00 0>1=50.00 0>2=50.00 1>1=100.00 1>2=100.00"
}

test "money that's passed to another district's fund stays the tax of the one that charged it" {
  expect payments_in(1, 100_000) == "0>0=300.00 0>1=50.00 0>2=50.00"
}

test "a home that owes nothing has no payments" {
  expect payments_in(2, 100_000) == ""
  expect payments_in(0, 0) == ""
}

test "a service that gets less than a cent is left out" {
  expect payments_in(1, 2.50) == "0>0=0.01"
}
