import ./budget { Gap }
import ./fixtures {
  BudgetEntry, balanced_budget_of, budget_of, fund_count, fund_id, service_count, service_id,
}

// Returns the percentage of fund 0's money that each service gets.
fn percentages(entries: [BudgetEntry]) -> Text { percentages_in(budget_of(entries)) }

fn percentages_in(budget: Budget) -> Text {
  outlets(budget, fund_id(budget, 0))
    .map(
      outlet => "{Int(outlet.service)}={(100 * outlet.share).to_fixed(6).without_trailing_zeros()}"
    )
    .join(" ")
}

test "a transfer is followed to what the next fund spends it on" {
  expect percentages([:spend(0, 0, 60), :pass(0, 1, 40), :spend(1, 1, 75), :spend(1, 2, 25)])
    == "0=60 1=30 2=10"
}

test "money that arrives by two routes is added up" {
  expect percentages([:pass(0, 1, 10), :pass(0, 2, 30), :pass(1, 2, 10), :spend(2, 4, 40)])
    == "4=100"
}

test "money that comes back to a fund is spent only once" {
  // Half leaves fund 0 at once, and a quarter returns: 1/2 + 1/8 + 1/32 + … = 2/3.
  expect percentages([:spend(0, 0, 50), :pass(0, 1, 50), :spend(1, 1, 25), :pass(1, 0, 25)])
    == "0=66.666667 1=33.333333"
}

test "a huge circle of transfers doesn't drown the little that leaves it" {
  expect percentages([
    :pass(0, 1, 1_000_000_000),
    :pass(1, 0, 1_000_000_000),
    :spend(0, 0, 0.01),
    :spend(1, 1, 0.03),
  ]) == "0=25 1=75"
}

test "money that's never spent has no outlets" {
  expect percentages([]) == ""
  expect percentages([:pass(0, 1, 5), :pass(1, 0, 5)]) == ""
  expect percentages([:spend(0, 0, 0), :pass(0, 1, 0), :spend(1, 1, 9)]) == ""
}

test "money is followed through what isn't tied" {
  var budget = budget_of([:spend(0, 0, 60), :pass(0, 1, 40), :spend(1, 1, 75), :spend(1, 2, 25)])
  budget.funds[0].transfers[0].tied = fine.of(25)
  budget.funds[1].spending[1].tied = fine.of(25)
  expect percentages_in(budget) == "0=80 1=20"
}

test "money doesn't go into a fund, or a circle of them, that has nothing left to spend" {
  var budget = budget_of(
    [:spend(0, 0, 1), :spend(0, 1, 3), :pass(0, 1, 0.01), :spend(1, 2, 5)]
      + each(List<BudgetEntry>(), [:pass(1, 2, 9), :pass(2, 1, 9)])
  )
  budget.funds[1].spending[0].tied = fine.of(5)
  expect percentages_in(budget) == "0=25 1=75"
}

test "a route doesn't cross a transfer that's used up" {
  var budget = budget_of([:pass(0, 2, 1), :pass(0, 1, 5), :pass(1, 2, 5)])
  budget.funds[0].transfers[0].tied = fine.of(1)
  route = Routes.from(budget, fund_id(budget, 0)).to(fund_id(budget, 2))
  expect route.map(fund => Int(fund)) == [0, 1, 2]
}

test "a route has as few transfers as it can" {
  budget = budget_of([:pass(0, 1, 5), :pass(1, 2, 5), :pass(2, 3, 5), :pass(0, 2, 1)])
  route = Routes.from(budget, fund_id(budget, 0)).to(fund_id(budget, 3))
  expect route.map(fund => Int(fund)) == [0, 2, 3]
}

test "a fund that pays out less than it's passed has a gap" {
  budget = budget_of([:pass(0, 1, 10), :spend(1, 0, 4), :pass(1, 2, 5), :spend(2, 0, 5)])
  expect budget.gaps() == [Gap { fund: fund_id(budget, 1), cents: 100 }]
  expect budget.spent() == 9
}

// Whatever a fund pays out and didn't get from another fund came from outside, such as from a tax.
// If a transfer were counted twice or lost, following all of that wouldn't give the budget back.
test "following all outside money gives each service exactly its budget" (
  entries: List<BudgetEntry>,
) {
  budget = balanced_budget_of(entries)
  received = budget.received()
  var traced = List.filled(service_count, 0.0), budgeted = List.filled(service_count, 0.0)
  for id: FundId, fund in budget.funds {
    from_outside = F64(fund.paid_out() - received[id])
    for outlet in outlets(budget, id) { traced[Int(outlet.service)] += from_outside * outlet.share }
    for item in fund.spending { budgeted[Int(item.service)] += F64(item.amount) }
  }

  for service, amount in budgeted { expect (traced[service] - amount).abs() <= amount * 1e-12 }
}

fn passage_to(budget: Budget, purposes: [Int]) -> Passage? {
  passage(budget, fund_id(budget, 0), Set.of(purposes.map(number => service_id(budget, number))))
}

// Returns how often a dollar of fund 0 that's for these purposes crosses each transfer.
fn crossings(entries: [BudgetEntry], purposes: [Int]) -> Text {
  budget = budget_of(entries)
  found = passage_to(budget, purposes) else return "none"
  found.transfers
    .map(leg => {
      to = budget.funds[leg.fund].transfers[leg.at].to
      "{Int(leg.fund)}>{Int(to)}={leg.weight.to_fixed(6).without_trailing_zeros()}"
    })
    .join(" ")
}

test "earmarked money crosses only the transfers that lead to its purposes" {
  entries: List<BudgetEntry> = [
    :spend(0, 0, 10),
    :pass(0, 1, 40),
    :pass(0, 2, 50),
    :spend(1, 0, 60),
    :spend(1, 1, 20),
    :spend(2, 2, 50),
  ]
  expect crossings(entries, [0]) == "0>1=0.75"
  expect crossings(entries, [1]) == "0>1=1"
  expect crossings(entries, [3]) == "none"
}

test "a trip that circles back to the money's own fund doesn't count" {
  entries: List<BudgetEntry> = [
    :spend(0, 0, 50),
    :pass(0, 1, 50),
    :spend(1, 1, 25),
    :pass(1, 0, 25),
  ]
  expect crossings(entries, [0]) == ""
  expect crossings(entries, [1]) == "0>1=1"
}

test "a circle among other funds counts every time" {
  // Half of what's in fund 1 goes round again: 1/2 + 1/4 + … = 1.
  expect crossings([:pass(0, 1, 10), :spend(1, 0, 30), :pass(1, 2, 30), :pass(2, 1, 30)], [0])
    == "0>1=1 1>2=1 2>1=1"
}

test "earmarked money leaves each fund just as it arrives, and starts from its own" (
  entries: List<BudgetEntry>,
  purposes: List<fixtures.ServiceNumber>,
) {
  budget = balanced_budget_of(entries)
  wanted = outlets(budget, fund_id(budget, 0)).filter(outlet => purposes.has(Int(outlet.service)))
  found = passage_to(budget, purposes.map(number => Int(number))) else {
    expect wanted.is_empty()
    return
  }

  var arriving = List.filled(fund_count, 0.0), leaving = List.filled(fund_count, 0.0)
  arriving[0] = 1
  expect found.spending.size == wanted.size
  for at, leg in found.spending {
    share = leg.weight / found.spending.sum(each => each.weight)
    expect (share - wanted[at].share / wanted.sum(each => each.share)).abs() <= share * 1e-12
    leaving[Int(leg.fund)] += share
  }

  for leg in found.transfers {
    leaving[Int(leg.fund)] += leg.weight
    arriving[Int(budget.funds[leg.fund].transfers[leg.at].to)] += leg.weight
  }

  expect arriving[0] == 1
  for fund, amount in arriving { expect (leaving[fund] - amount).abs() <= amount * 1e-12 }
}
