import ./fixtures { AreaNumber, TaxingDistrict, BudgetEntry, EntryAmount, area_id, region_of }
import ./money { Amount }

// Returns the lines for a bill that pays each service exactly these amounts. Services 0 to 2 are
// Safety, 3 and 4 are Culture, and 5 is Roads.
fn lines_for(amounts: [EntryAmount], threshold: Threshold) -> List<Text> {
  entries = List.filled_by(amounts.size, n => BudgetEntry.spend(0, n, amounts[n]))
  region = region_of(entries, [TaxingDistrict { areas: [0], fund: 0, flat: amounts.sum() }])
  receipt = receipt_for(region.budget, bill.bill_for(region, area_id(region, 0), 0), threshold)
  receipt.lines.map(line => "{receipt.title_of(region.budget, line)} {line.amount()}")
}

test "tiny services of one group share a line" {
  expect lines_for([88, 3, 3, 3, 3], 5)
    == ["Service 0 88.00", "Safety: smaller items 6.00", "Culture 6.00"]
}

test "what's still tiny goes on the last line, even if that's not the smallest" {
  expect lines_for([86, 6, 0, 2, 2, 4], 5)
    == ["Service 0 86.00", "Service 1 6.00", "Everything else 8.00"]
}

test "a group that's no longer tiny keeps its line, while the rest go on the last one" {
  expect lines_for([3, 3, 3, 89, 1, 1], 5)
    == ["Service 3 89.00", "Safety 9.00", "Everything else 2.00"]
}

test "one tiny item keeps its name" {
  expect lines_for([99, 0, 0, 1], 5) == ["Service 0 99.00", "Service 3 1.00"]
  expect lines_for([98, 0, 0, 1, 1], 5) == ["Service 0 98.00", "Culture 2.00"]
}

test "a service that's exactly at the threshold isn't tiny" {
  expect lines_for([90, 5, 5], 5) == ["Service 0 90.00", "Service 1 5.00", "Service 2 5.00"]
}

test "a threshold of 0 folds nothing" {
  expect lines_for([0.01, 0.01, 900], 0) == ["Service 2 900.00", "Service 0 0.01", "Service 1 0.01"]
}

test "a bill of nothing has no lines" { expect lines_for([], 1).is_empty() }

test "a service is on one line, under a label that fits it, and is folded only if it's tiny" (
  entries: List<BudgetEntry>,
  districts: List<TaxingDistrict>,
  area: AreaNumber,
  value: Amount,
  threshold: Threshold,
) {
  region = region_of(entries, districts)
  owed = bill.bill_for(region, area_id(region, area), value)
  receipt = receipt_for(region.budget, owed, threshold)
  for line in receipt.lines {
    for service, payments in line.payments.group_by(payment => payment.service) {
      expect payments == owed.payments.filter(payment => payment.service == service)

      cents = i128(payments.sum(payment => payment.amount).units)
      is_tiny = cents * 100 * 100 < i128(owed.total().units) * threshold.units
      match line.label {
        :service(own) => expect own == service
        :rest_of(group) => expect is_tiny and region.budget.services[service].group == group
        :everything_else => expect is_tiny
      }
    }
  }
}
