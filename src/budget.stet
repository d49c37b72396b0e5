// The budgets of all the districts together: what each fund spends, and what it passes on.
import ./fine { Fine }
import ./money { Amount, Usd }

pub type FundId = index of Budget.funds
pub type ServiceId = index of Budget.services

// Something that residents get. Its group is what it's folded into when it's tiny.
pub data Service { name: Text, group: Text, about: Text = "" }

// `tied` is the part of the amount that tied money pays for. Taxes are followed through the rest.
pub data Spending { service: ServiceId, amount: Amount, tied: Fine = 0 }
  where tied <= fine.of(amount)

pub data Transfer { to: FundId, amount: Amount, tied: Fine = 0 } where tied <= fine.of(amount)

pub fn Spending.left(self) -> Fine { fine.of(@amount) - @tied }

pub fn Transfer.left(self) -> Fine { fine.of(@amount) - @tied }

pub data Fund {
  name: Text,
  about: Text = "",
  spending: List<Spending> = [],
  transfers: List<Transfer> = [],
}

pub data Budget { funds: List<Fund> = [], services: List<Service> = [] }

pub fn Fund.spent(self) -> Usd { @spending.sum(item => item.amount) }

pub fn Fund.passed_on(self) -> Usd { @transfers.sum(transfer => transfer.amount) }

pub fn Fund.paid_out(self) -> Usd { @spent() + @passed_on() }

// Transfers are left out, since the fund that gets one counts it when it spends it.
pub fn Budget.spent(self) -> Usd { @funds.sum(fund => fund.spent()) }

pub spec fn Budget.fund_names(self) -> [Text] { @funds.map(fund => fund.name) }

pub spec fn Budget.spent_on(self, service: Int) -> Usd {
  @funds.sum(fund => fund.spent_on(service))
}

pub spec fn Fund.spent_on(self, service: Int) -> Usd {
  @spending.sum(item => if Int(item.service) == service { item.amount } else { 0 })
}

// Whether tied money leaves any of a service's spending unpaid.
pub spec fn Budget.has_left(self, service: ServiceId) -> Bool {
  any fund in @funds {
    any item in fund.spending { item.service == service and item.tied < fine.of(item.amount) }
  }
}

// Returns what each fund gets from the others.
pub fn Budget.received(self) -> SideTable<FundId, Usd> {
  var received = SideTable<FundId, Usd>.filled(@funds, 0)
  for fund in @funds {
    for transfer in fund.transfers { received[transfer.to] += transfer.amount }
  }

  received
}

// A fund that gets more than it pays out, so that part of the money can't be followed. Revenues
// have no limit on their total, so the difference may be too large for a Usd.
pub data Gap { fund: FundId, cents: i128 }

// Counts what each fund gets from the others, and any other income that's given.
pub fn Budget.gaps(self, other_income: [(FundId, Amount)] = []) -> List<Gap> {
  var income = @received().items.map(amount => i128(amount.units))
  for (fund, amount) in other_income { income[Int(fund)] += amount.units }

  var gaps = List<Gap>()
  for id: FundId, fund in @funds {
    cents = income[Int(id)] - fund.paid_out().units
    if cents > 0 { gaps.push(Gap { fund: id, cents }) }
  }

  gaps
}
