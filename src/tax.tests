import ./budget { Fund, Service, Spending, Transfer }
import ./fixtures {
  BudgetEntry, ServiceNumber, balanced_budget_of, fund_id, fund_count, service_count, service_id,
}
import ./region { District, Region }

fn plain_tax(budget: Budget) -> Tax {
  region = Region { budget, districts: [District { name: "City", areas: [] }] }
  Tax { name: "Levy", district: DistrictId.at(region.districts, 0), fund: fund_id(budget, 0) }
}

// Returns what each service gets of an amount that's paid into fund 0.
fn divided(entries: [BudgetEntry], purposes: List<ServiceNumber>?, amount: Usd) -> List<Usd>? {
  budget = balanced_budget_of(entries)
  earmark = purposes.map(numbers => Earmark {
    purposes: [],
    services: numbers.map(number => service_id(budget, number)),
  })

  traced = try trace_tax(budget, Tax { ..plain_tax(budget), earmark })
  var parts = List.filled(service_count, Usd(0))
  for part in traced.divide(amount) { parts[Int(part.service)] += part.amount }
  parts
}

test "a charge is the rate on the value above the exemption, plus the flat amount" {
  tax = Tax { ..plain_tax(balanced_budget_of([])), mills: 2.5, exemption: 50_000, flat: 12 }
  expect tax.charge_on(250_000) == 512
  expect tax.charge_on(each(0, 49_999, 50_000)) == 12
}

test "a cent that's left over goes to the service that lost the most" {
  expect divided([:spend(0, 0, 1), :spend(0, 1, 2)], none, 1) == [0.33, 0.67, 0, 0, 0, 0]
}

test "an earmarked tax passes by what it's not for, in its own fund and in later ones" {
  entries: List<BudgetEntry> = [
    :spend(0, 0, 70),
    :spend(0, 3, 10),
    :pass(0, 1, 20),
    :spend(1, 4, 25),
    :spend(1, 5, 75),
  ]
  expect divided(entries, none, 300) == [210, 0, 0, 30, 15, 45]
  expect divided(entries, [3, 4], 300) == [0, 0, 0, 200, 100, 0]
}

test "an earmarked tax that can't reach its purposes isn't sent anywhere else" {
  expect divided([:spend(0, 0, 70), :spend(1, 3, 10)], [3], 300) is none
  expect divided([:spend(0, 0, 70), :spend(0, 3, 0)], [3], 300) is none
}

// Each fund spends on a service of its own, and passes a thousandth as much to the next one. The
// first is far larger than the rest. Past the hundredth, a fund's share is too small for a float.
fn long_chain(length: Int) -> Budget {
  var budget = Budget {
    funds: List.filled_by(length, n => Fund { name: "Fund {n}" }),
    services: List.filled_by(length, n => Service { name: "Service {n}", group: "All" }),
  }

  for n in 0..length {
    (service, next) = (service_id(budget, n), fund_id(budget, min(n + 1, length - 1)))
    edit fund = budget.funds[n]
    fund.spending.push(Spending { service, amount: if n == 0 { 999_999_000 } else { 999_000 } })
    if n + 1 < length { fund.transfers.push(Transfer { to: next, amount: 1000 }) }
  }

  budget
}

test "a tax is followed down a chain of funds so long that its share dwindles to nothing" {
  budget = long_chain(120)
  traced = trace_tax(budget, plain_tax(budget)) else panic("the first fund spends it")
  expect traced.divide(10_000_000).map(part => part.amount).filter(amount => amount > 0)
    == [9_999_990, 9.99, 0.01]
}

test "an earmark down a chain of funds gets all of its tax, unless a float can't hold its share" {
  budget = long_chain(120)
  far = each(95..120)
  earmark = Earmark { purposes: [], services: [service_id(budget, far)] }
  if trace_tax(budget, Tax { ..plain_tax(budget), earmark }) is some(traced) {
    expect traced.divide(50).map(part => (Int(part.service), part.amount)) == [(far, 50)]
  } else {
    expect far > 100
  }
}

type SmallAmount = Usd where 1 <= it <= 20
type SmallTransfer = (fixtures.FundNumber, fixtures.FundNumber, SmallAmount)

// The model hands a dollar from fund to fund, round after round. Every fund spends something, so
// almost nothing is left at the end.
test "each service is within a cent of a simple model" (
  spending: [(ServiceNumber, SmallAmount); fund_count],
  transfers: List<SmallTransfer>,
  purposes: List<ServiceNumber>?,
  amount: fixtures.EntryAmount,
) {
  var entries = List.filled_by(fund_count, n => BudgetEntry.spend(n, spending[n].0, spending[n].1))
  for (from, to, passed) in transfers { entries.push(:pass(from, to, passed)) }
  funds = balanced_budget_of(entries).funds

  var held = List.filled(fund_count, 0.0), spent = List.filled(service_count, 0.0)
  held[0] = 1
  while held.sum() > 1e-30 {
    for at, fund in funds {
      per_dollar = replace(edit held[at], 0) / F64(fund.paid_out())
      for transfer in fund.transfers { held[Int(transfer.to)] += per_dollar * F64(transfer.amount) }
      for item in fund.spending { spent[Int(item.service)] += per_dollar * F64(item.amount) }
    }
  }

  for service in 0..service_count {
    if purposes is some(allowed) and not allowed.has(service) { spent[service] = 0 }
  }

  parts = divided(entries, purposes, amount)
  expect (parts is none) == (spent.sum() == 0)
  for service, part in parts else [] {
    expect (F64(part) - F64(amount) * spent[service] / spent.sum()).abs() < 0.01
  }
}
