// Takes tied money off the budget, so that other taxes are followed through what's left to pay.
import ./budget { Budget, FundId, ServiceId }
import ./fine { Fine }
import ./flow { Leg }
import ./money { Amount, dollars }
import ./region { Region, RevenueId, TaxId }
import ./tax { Earmark }

pub type Source = revenue(RevenueId) | tax(TaxId)

// What one source pays toward one fund's spending on one service. What's taken off the spending
// differs from what's due only if that uses it up.
pub data Draw { source: Source, fund: FundId, service: ServiceId, due: Fine, taken: Fine }

pub data Refusal { source: Source, reason: Text }
pub data Refused { refusals: List<Refusal> }

data Tied { source: Source, fund: FundId, amount: Amount, purposes: Set<ServiceId> }

fn as_tied(source: Source, fund: FundId, amount: Amount?, earmark: Earmark?) -> Tied? {
  if amount == 0 { return none }
  Tied { source, fund, amount: try amount, purposes: Set.of((try earmark).services) }
}

// Returns the tied sources in the order that they come off.
fn in_turn(region: Region) -> List<Tied> {
  var sources = List<Tied>()
  for id: RevenueId, revenue in region.revenues {
    if as_tied(:revenue(id), revenue.fund, revenue.amount, revenue.earmark) is some(tied) {
      sources.push(tied)
    }
  }

  for id: TaxId, traced in region.taxes {
    if as_tied(:tax(id), traced.tax.fund, traced.tax.raises, traced.tax.earmark) is some(tied) {
      sources.push(tied)
    }
  }

  sources.sorted_by(tied => tied.purposes.size)
}

// Takes a region whose taxes have been followed through the whole budget. Marks what's tied in the
// budget, follows each tax again through what's left at its turn, and returns who pays for what.
pub fn take_off(edit region: Region) -> List<Draw> {
  sources = in_turn(region)
  if sources.is_empty() { return [] }

  var draws = List<Draw>()
  for tied in sources {
    if tied.source is :tax(id) {
      region.taxes[id] =
        region.taxes[id].retraced(region.budget) else fail unreached(region.budget, tied)
    }

    draws.append(draw(edit region.budget, tied))
  }

  follow_the_rest(edit region, Set.of(sources.map(tied => tied.source)))
  draws
}

fn draw(edit budget: Budget, tied: Tied) -> List<Draw> {
  passage = flow.passage(budget, tied.fund, tied.purposes) else fail unreached(budget, tied)
  dues = fine.split(tied.amount, passage.spending.map(leg => leg.weight))
  var draws = List<Draw>()
  for at, leg in passage.spending { draws.push(pay(edit budget, tied, leg, dues[at])) }
  for leg in passage.transfers { cross(edit budget, tied, leg) }
  draws
}

fn pay(edit budget: Budget, tied: Tied, leg: Leg, due: Fine) -> Draw {
  item = budget.funds[leg.fund].spending[leg.at]
  taken = fine.taken(item.left(), due) else {
    (fund, service) = (budget.funds[leg.fund].name, budget.services[item.service].name)
    fail overdraft(tied, "what \"{fund}\" spends on \"{service}\"", item.left())
  }

  budget.funds[leg.fund].spending[leg.at].tied += taken
  Draw { source: tied.source, fund: leg.fund, service: item.service, due, taken }
}

fn cross(edit budget: Budget, tied: Tied, leg: Leg) {
  transfer = budget.funds[leg.fund].transfers[leg.at]
  if fine.times(tied.amount, leg.weight) is some(due)
      and fine.taken(transfer.left(), due) is some(taken) {
    budget.funds[leg.fund].transfers[leg.at].tied += taken
  } else {
    (from, to) = (budget.funds[leg.fund].name, budget.funds[transfer.to].name)
    fail overdraft(tied, "the transfer from \"{from}\" to \"{to}\"", transfer.left())
  }
}

// Follows the taxes that haven't had a turn through what's left at the end.
fn follow_the_rest(edit region: Region, done: Set<Source>) {
  var refusals = List<Refusal>()
  for at in 0..region.taxes.size {
    id = TaxId.at(region.taxes, at)
    if done.has(:tax(id)) { continue }
    if region.taxes[id].retraced(region.budget) is some(traced) {
      region.taxes[id] = traced
    } else {
      reason = "tied money already pays for everything that this tax may pay for"
      refusals.push(Refusal { source: :tax(id), reason })
    }
  }

  if not refusals.is_empty() { fail Refused { refusals } }
}

pub fn refuse(source: Source, reason: Str) -> Refused {
  Refused { refusals: [Refusal { source, reason }] }
}

fn unreached(budget: Budget, tied: Tied) -> Refused {
  fund = budget.funds[tied.fund].name
  refuse(
    tied.source,
    "at its turn, \"{fund}\" has nothing left to pay for that this is earmarked for",
  )
}

fn overdraft(tied: Tied, what: Str, left: Fine) -> Refused {
  remains = dollars(fine.rounded(left))
  refuse(tied.source, "this would overdraw {what}, which has {remains} left at its turn")
}
