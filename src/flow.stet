// Follows money from one fund, through any transfers, to where it's spent.
//
// Money in a fund is mixed, so it leaves in proportion to what's left of the fund's spending and
// transfers. Funds may pay each other in a circle, so the shares are found by solving equations,
// not by walking.
import ./budget { Budget, FundId, ServiceId }
import ./fine { float_dollars }

// The share of the money, from 0 to 1, that one fund finally spends on one service.
pub data Outlet { fund: FundId, service: ServiceId, share: F64 }

// The funds that money can reach from a source, nearest first, each with the one that it comes from
// on a shortest route. The source comes first, and has none.
pub type Routes { previous: Map<FundId, FundId?> }

pub fn Routes.from(budget: Budget, source: FundId) -> Routes {
  var previous = Map<FundId, FundId?>(), waiting = Deque<FundId>()
  previous[source] = none
  waiting.push_back(source)
  while waiting.pop_front() is some(fund) {
    for transfer in budget.funds[fund].transfers {
      if transfer.left() == 0 or previous.has(transfer.to) { continue }
      previous[transfer.to] = fund
      waiting.push_back(transfer.to)
    }
  }

  Routes { previous }
}

// Returns the funds on a shortest route from the source to a fund, including both ends.
pub fn Routes.to(self, fund: FundId) -> List<FundId> {
  var route: List<FundId> = [fund], at = fund
  while (@previous.get(at) else panic("the fund is reached")) is some(before) {
    route.push(before)
    at = before
  }

  route.reversed()
}

// Returns everywhere that money paid into `source` is spent. The shares add up to 1, unless none of
// it is ever spent. The budget has to be free of gaps.
pub fn outlets(budget: Budget, source: FundId) -> List<Outlet> {
  claim every outlet in result { budget.has_left(outlet.service) }

  funds = Routes.from(budget, source).previous.keys()
  concentrations = steady_state(reduced(rates_between(budget, funds)))

  var found = List<Outlet>()
  for at, fund in funds {
    for item in budget.funds[fund].spending {
      if item.left() == 0 { continue }
      share = concentrations[at] * float_dollars(item.left())
      if share > 0 { found.push(Outlet { fund, service: item.service, share }) }
    }
  }

  total = found.sum(outlet => outlet.share)
  for edit outlet in found { outlet.share /= total }

  // At the end of a long chain of transfers, dividing can leave a share too small for a float.
  found.retain(outlet => outlet.share > 0)
  found
}

// A spending or a transfer, by its position in its fund, and how much of some money it gets.
pub data Leg { fund: FundId, at: Int, weight: F64 }

pub spec fn Leg.is_spent_on(self, purposes: Set<ServiceId>, budget: Budget) -> Bool {
  fund = budget.funds.get(Int(@fund)) else return false
  fund.spending.get(@at) is some(item) and purposes.has(item.service)
}

// The way that earmarked money takes. A spending's weight is relative to the others'. A transfer's
// is how often a dollar crosses it on average, after it leaves its own fund for the last time.
pub data Passage { spending: List<Leg>, transfers: List<Leg> }

// Follows the part of `source`'s money that ends up on these purposes, if any of it does.
pub fn passage(budget: Budget, source: FundId, purposes: Set<ServiceId>) -> Passage? {
  claim if result is some(found) {
    found.spending.size > 0 and every leg in found.spending { leg.is_spent_on(purposes, budget) }
  }

  funds = Routes.from(budget, source).previous.keys()
  rates = reduced(rates_between(budget, funds))
  concentrations = steady_state(rates)

  var spending = List<Leg>(), on_purposes = List.filled(funds.size, 0.0)
  for position, fund in funds {
    for at, item in budget.funds[fund].spending {
      if not purposes.has(item.service) { continue }
      on_purposes[position] += float_dollars(item.left())
      weight = concentrations[position] * float_dollars(item.left())
      if weight > 0 { spending.push(Leg { fund, at, weight }) }
    }
  }

  if spending.is_empty() { return none }
  total = spending.sum(leg => leg.weight)
  chances = chances_of_arriving(rates, on_purposes)
  positions = positions_of(funds)

  var transfers = List<Leg>()
  for position, fund in funds {
    for at, transfer in budget.funds[fund].transfers {
      if transfer.left() == 0 { continue }
      to = positions.get(transfer.to) else panic("a fund that's paid is reached")
      weight = concentrations[position] * float_dollars(transfer.left()) * chances[to] / total
      if weight > 0 { transfers.push(Leg { fund, at, weight }) }
    }
  }

  Passage { spending, transfers }
}

fn positions_of(funds: [FundId]) -> Map<FundId, Int> {
  var positions = Map<FundId, Int>()
  for at, fund in funds { positions[fund] = at }
  positions
}

// Returns what each of these funds pays to each other one. What's spent counts as paid back to the
// first fund, as the next dollar of tax. That closes the system, so that it has a steady state.
fn rates_between(budget: Budget, funds: [FundId]) -> List<List<F64>> {
  positions = positions_of(funds)
  funds.map(fund => {
    var rates = List.filled(funds.size, 0.0)
    rates[0] = float_dollars(budget.funds[fund].spending.sum(item => item.left()))
    for transfer in budget.funds[fund].transfers {
      if transfer.left() == 0 { continue }
      to = positions.get(transfer.to) else panic("a fund that's paid is reached")
      rates[to] += float_dollars(transfer.left())
    }

    rates
  })
}

// Takes out one fund at a time, from the last, and reroutes what went through it. A row then has
// what its fund pays to each earlier one, and the part of each later one's money that it supplies.
//
// This is the Grassmann-Taksar-Heyman method. It never subtracts, so it stays accurate even if a
// circle of transfers is far larger than what leaves it.
fn reduced(take rates: List<List<F64>>) -> List<List<F64>> {
  for last in reverse 1..rates.size {
    // Using up a fund's crumbs can leave a transfer into it, and no way out. That money starts
    // over.
    if rates[last][..last].sum() == 0 { rates[last][0] = 1 }

    onward = copy rates[last][..last]
    leaving = onward.sum()
    for edit payer in rates[..last] {
      if payer[last] == 0 { continue }
      part = payer[last] / leaving
      payer[last] = part
      for to, rate in onward { payer[to] += part * rate }
    }
  }

  rates
}

// Returns how much of each fund's money came from the first fund, relative to that fund's own. The
// rates are reduced ones. In a budget with no gaps, no result is above 1.
fn steady_state(rates: [List<F64>]) -> List<F64> {
  var concentrations = List.filled(rates.size, 0.0)
  concentrations[0] = 1
  for from, parts in rates {
    for to in from + 1..rates.size { concentrations[to] += concentrations[from] * parts[to] }
  }

  concentrations
}

// Returns the chance that a dollar passed to each fund is spent on some purposes without being in
// the first fund again. Takes the reduced rates, and what each fund spends on those purposes.
fn chances_of_arriving(rates: [List<F64>], take on_purposes: List<F64>) -> List<F64> {
  for from, parts in reverse rates {
    for to in from + 1..rates.size { on_purposes[from] += parts[to] * on_purposes[to] }
  }

  var chances = List.filled(rates.size, 0.0)
  for from in 1..rates.size {
    var arriving = on_purposes[from]
    for to in 1..from { arriving += rates[from][to] * chances[to] }
    chances[from] = arriving / rates[from][..from].sum()
  }

  chances
}
