// Takes tied money off the budget, so that other taxes are followed through what's left to pay.
import ./budget { Budget, FundId, ServiceId }
import ./fine { Fine }
import ./flow { Leg }
import ./money { Amount, Usd, dollars }
import ./region { Region, RevenueId, TaxId }
import ./tax { Earmark }

pub type Source = revenue(RevenueId) | tax(TaxId)

// What one source pays toward one fund's spending on one service. What's taken off the spending
// differs from what's due only if that uses it up.
pub data Draw { source: Source, fund: FundId, service: ServiceId, due: Fine, taken: Fine }

pub data Refusal { source: Source, reason: Text }
pub data Refused { refusals: List<Refusal> }

data Tied { source: Source, fund: FundId, amount: Amount, purposes: Set<ServiceId> }

// Returns how much of a revenue or a `raises` is tied money.
spec fn tied_part(amount: Amount?, earmark: Earmark?) -> Usd {
  if earmark is none { 0 } else { amount else 0 }
}

pub spec fn entered_in(region: Region) -> Usd {
  region.revenues.sum(revenue => tied_part(revenue.amount, revenue.earmark))
    + region.taxes.map(traced => traced.tax).sum(levied => tied_part(levied.raises, levied.earmark))
}

spec fn is_earmarked_for(region: Region, source: Source, service: ServiceId) -> Bool {
  earmark = match source {
    :revenue(id) => region.revenues.get(Int(id))?.earmark
    :tax(id) => region.taxes.get(Int(id))?.tax.earmark
  }

  earmark is some(named) and named.services.has(service)
}

// Whether no tax without an earmark pays toward a service that's wholly covered.
pub spec fn spares_general_taxes(region: Region) -> Bool {
  every traced in region.taxes {
    if traced.tax.earmark is none { traced.pays_what_is_left(region.budget) }
  }
}

// Whether two regions charge the same taxes, and have the same names.
pub spec fn has_same_entries(one: Region, other: Region) -> Bool {
  one.taxes.map(traced => traced.tax) == other.taxes.map(traced => traced.tax)
    and one.revenues == other.revenues
    and one.areas == other.areas
    and one.districts == other.districts
    and one.budget.services == other.budget.services
    and one.budget.fund_names() == other.budget.fund_names()
}

// Whether two budgets spend on the same services, in the same places.
spec fn has_same_rows(one: Budget, other: Budget) -> Bool {
  one.services == other.services
    and one.funds.size == other.funds.size
    and every at, fund in one.funds {
      fund.name == other.funds[at].name
        and fund.spending.size == other.funds[at].spending.size
        and every row, item in fund.spending {
          item.service == other.funds[at].spending[row].service
        }
    }
}

fn as_tied(source: Source, fund: FundId, amount: Amount?, earmark: Earmark?) -> Tied? {
  if amount == 0 { return none }
  Tied { source, fund, amount: try amount, purposes: Set.of((try earmark).services) }
}

// Returns the tied sources in the order that they come off.
fn in_turn(region: Region) -> List<Tied> {
  claim result.sum(tied => tied.amount) == entered_in(region)
  claim every tied in result {
    every service in tied.purposes { is_earmarked_for(region, tied.source, service) }
  }

  claim every tied in result {
    if tied.source is :tax(id) {
      region.taxes.get(Int(id)) is some(traced) and traced.tax.earmark is not none
    }
  }

  var sources = List<Tied>()
  for id: RevenueId, revenue in region.revenues {
    if as_tied(:revenue(id), revenue.fund, revenue.amount, revenue.earmark) is some(tied) {
      sources.push(tied)
    }
  }

  for id: TaxId, traced in region.taxes {
    if as_tied(:tax(id), traced.tax.fund, traced.tax.raises, traced.tax.earmark) is some(tied) {
      sources.push(tied)
    }
  }

  sources.sorted_by(tied => tied.purposes.size)
}

// Takes a region whose taxes have been followed through the whole budget. Marks what's tied in the
// budget, follows each tax again through what's left at its turn, and returns who pays for what.
pub fn take_off(edit region: Region) -> List<Draw> {
  claim has_same_entries(region, old region)
  claim if succeeds and spares_general_taxes(old region) { spares_general_taxes(region) }

  // Tied money goes only to its stated purposes, and is counted exactly once.
  claim if succeeds {
    every draw in result { is_earmarked_for(old region, draw.source, draw.service) }
  }

  claim if succeeds {
    result.sum(draw => draw.due) == entered_in(old region).units * fine.cent
  }

  sources = in_turn(region)
  if sources.is_empty() { return [] }

  var draws = List<Draw>()
  for done, tied in sources {
    invariant has_same_entries(region, old region)
    invariant every draw in draws { is_earmarked_for(old region, draw.source, draw.service) }
    invariant draws.sum(draw => draw.due)
      == sources[..done].sum(each => each.amount).units * fine.cent

    if tied.source is :tax(id) {
      region.taxes[id] =
        region.taxes[id].retraced(region.budget) else fail unreached(region.budget, tied)
    }

    draws.append(draw_down(edit region.budget, tied))
  }

  had_turns = Set.of(sources.map(tied => tied.source))
  follow_the_rest(edit region, had_turns)
  prove every at, traced in region.taxes { traced.tax == (old region).taxes[at].tax }
  prove every at, traced in (old region).taxes {
    if had_turns.has(:tax(TaxId.at(region.taxes, at))) { traced.tax.earmark is not none }
  }

  prove every at, traced in region.taxes {
    had_turns.has(:tax(TaxId.at(region.taxes, at))) or traced.pays_what_is_left(region.budget)
  }

  draws
}

fn draw_down(edit budget: Budget, tied: Tied) -> List<Draw> {
  claim has_same_rows(budget, old budget)
  claim if succeeds {
    result.sum(draw => draw.due) == tied.amount.units * fine.cent
  }

  claim if succeeds {
    every draw in result {
      draw.source == tied.source and tied.purposes.has(draw.service)
    }
  }

  passage = flow.passage(budget, tied.fund, tied.purposes) else fail unreached(budget, tied)
  dues = fine.split(tied.amount, passage.spending.map(leg => leg.weight))
  var draws = List<Draw>()
  for at, leg in passage.spending {
    invariant has_same_rows(budget, old budget)
    invariant draws.sum(draw => draw.due) == dues[..at].sum()

    draws.push(pay(edit budget, tied, leg, dues[at]))
  }

  for leg in passage.transfers { cross(edit budget, tied, leg) }

  draws
}

fn pay(edit budget: Budget, tied: Tied, leg: Leg, due: Fine) -> Draw {
  item = budget.funds[leg.fund].spending[leg.at]
  taken = fine.taken(item.left(), due) else {
    (fund, service) = (budget.funds[leg.fund].name, budget.services[item.service].name)
    fail overdraft(tied, "what \"{fund}\" spends on \"{service}\"", item.left())
  }

  budget.funds[leg.fund].spending[leg.at].tied += taken
  Draw { source: tied.source, fund: leg.fund, service: item.service, due, taken }
}

fn cross(edit budget: Budget, tied: Tied, leg: Leg) {
  transfer = budget.funds[leg.fund].transfers[leg.at]
  if fine.times(tied.amount, leg.weight) is some(due)
      and fine.taken(transfer.left(), due) is some(taken) {
    budget.funds[leg.fund].transfers[leg.at].tied += taken
  } else {
    (from, to) = (budget.funds[leg.fund].name, budget.funds[transfer.to].name)
    fail overdraft(tied, "the transfer from \"{from}\" to \"{to}\"", transfer.left())
  }
}

// Follows the taxes that haven't had a turn through what's left at the end.
fn follow_the_rest(edit region: Region, done: Set<Source>) {
  claim has_same_entries(region, old region) and region.budget == old region.budget
  claim if succeeds {
    every at, traced in region.taxes {
      done.has(:tax(TaxId.at(region.taxes, at))) or traced.pays_what_is_left(region.budget)
    }
  }

  var refusals = List<Refusal>()
  for at in 0..region.taxes.size {
    invariant if refusals.is_empty() {
      every id: TaxId {
        if Int(id) < at {
          done.has(:tax(id)) or region.taxes[id].pays_what_is_left(region.budget)
        }
      }
    }

    id = TaxId.at(region.taxes, at)
    if done.has(:tax(id)) { continue }
    if region.taxes[id].retraced(region.budget) is some(traced) {
      region.taxes[id] = traced
    } else {
      reason = "tied money already pays for everything that this tax may pay for"
      refusals.push(Refusal { source: :tax(id), reason })
    }
  }

  if not refusals.is_empty() { fail Refused { refusals } }
}

pub fn refuse(source: Source, reason: Str) -> Refused {
  Refused { refusals: [Refusal { source, reason }] }
}

fn unreached(budget: Budget, tied: Tied) -> Refused {
  fund = budget.funds[tied.fund].name
  refuse(
    tied.source,
    "at its turn, \"{fund}\" has nothing left to pay for that this is earmarked for",
  )
}

fn overdraft(tied: Tied, what: Str, left: Fine) -> Refused {
  remains = dollars(fine.rounded(left))
  refuse(tied.source, "this would overdraw {what}, which has {remains} left at its turn")
}
