// What each service costs, and how much of that is tied, in whole cents.
import ./budget { Budget, FundId }
import ./fine { Fine }
import ./money { Usd }
import ./tied { Draw, Source }

pub type Cost {
  pub readonly spent: Usd,
  pub readonly tied: Usd,

  // Each of these adds up to `tied`, and leaves out what gets no cent.
  pub readonly by_fund: Map<FundId, Usd>,
  pub readonly by_source: Map<Source, Usd>,
}
  // Nothing is paid for twice.
  claim 0 <= @tied <= @spent

pub spec fn are_costs_of(costs: [Cost], budget: Budget) -> Bool {
  costs.size == budget.services.size
    and every at, cost in costs { cost.spent == budget.spent_on(at) }
}

// Some tied money: what its sources pay, and what that takes off the budget.
data Portion { due: Fine = 0, taken: Fine = 0 }

// Returns the cost of each service, from a budget that these draws have come off.
pub fn of_services(budget: Budget, draws: [Draw]) -> List<Cost> {
  claim if succeeds { are_costs_of(result, budget) }

  // Rounding neither adds a cent nor loses one.
  claim if succeeds {
    result.sum(cost => cost.tied) == fine.rounded_down(draws.sum(draw => draw.due))
  }

  var spent = List.filled(budget.services.size, Usd(0))
  var portions = List.filled(budget.services.size, Portion {})
  for done, fund in budget.funds {
    invariant every at, amount in spent {
      amount == budget.funds[..done].sum(each => each.spent_on(at))
    }

    for items_done, item in fund.spending {
      invariant every at, amount in spent { portions[at].taken <= amount.units * fine.cent }
      invariant every at, amount in spent {
        amount
          == budget.funds[..done].sum(each => each.spent_on(at))
            + fund.spending[..items_done].sum(each => if Int(each.service) == at {
              each.amount
            } else {
              0
            })
      }

      spent[Int(item.service)] += item.amount
      portions[Int(item.service)].taken += item.tied
    }
  }

  var own_draws = List.filled(budget.services.size, List<Draw>())
  for draw in draws {
    portions[Int(draw.service)].due += draw.due
    own_draws[Int(draw.service)].push(draw)
  }

  entered = fine.rounded_down(draws.sum(draw => draw.due))
  amounts = in_cents(entered, portions) else fail overdrawn(draws)
  List.filled_by(spent.size, at => Cost {
    spent: spent[at],
    tied: amounts[at],
    by_fund: breakdown(amounts[at], own_draws[at].group_by(draw => draw.fund)),
    by_source: breakdown(amounts[at], own_draws[at].group_by(draw => draw.source)),
  })
}

// Divides a service's tied money among groups of its draws.
fn breakdown<K: Key + Copy>(total: Usd, groups: Map<K, List<Draw>>) -> Map<K, Usd> {
  portions = groups.map((_, draws) => Portion {
    due: draws.sum(draw => draw.due),
    taken: draws.sum(draw => draw.taken),
  })

  amounts = in_cents(total, portions) else panic("the total is their sum, rounded")

  var found = Map<K, Usd>()
  for at, key in groups.keys() {
    if amounts[at] > 0 { found[key] = amounts[at] }
  }

  found
}

// Rounds portions by largest remainder, so that they add up to a total. Returns none if even
// rounding them all up isn't enough.
fn in_cents(total: Usd, portions: [Portion]) -> List<Usd>? {
  require total >= 0
  claim if result is some(amounts) {
    amounts.size == portions.size
      and amounts.sum() == total
      and every at, amount in amounts { 0 <= amount <= fine.rounded_up(portions[at].taken) }
  }

  // Using things up can take more than was due, so what was due is filled in first.
  levels = [
    portions.map(portion => fine.rounded_down(min(portion.due, portion.taken))),
    portions.map(portion => fine.rounded_down(portion.taken)),
    portions.map(portion => fine.rounded_up(portion.taken)),
  ]

  order =
    List.filled_by(portions.size, at => at).sorted_by(at => -fine.remainder(portions[at].taken))
  var amounts = List.filled(portions.size, Usd(0)), missing = total
  for level in levels {
    for at in order {
      added = min(missing, level[at] - amounts[at])
      amounts[at] += added
      missing -= added
    }
  }

  if missing == 0 { amounts } else { none }
}

// An overdraft of under half a cent is let pass, but several can make a whole cent. That would have
// to be either paid for twice or not counted.
fn overdrawn(draws: [Draw]) -> tied.Refused {
  (source, _) = draws
      .group_by(draw => draw.source)
      .map((source, own) => (source, own.sum(draw => draw.due - draw.taken)))
      .max_by(((_, overdraft)) => overdraft)
    else panic("something was drawn")
  tied.refuse(source, "this would overdraw its purposes, by fractions of a cent that add up")
}
