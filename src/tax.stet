// A tax: what it charges a home, and how that charge is divided among services.
import ./budget { Budget, FundId, ServiceId }
import ./flow { Outlet, Routes }
import ./money { Amount, Mills, Usd }
import ./region { DistrictId }

// The purposes of an earmarked tax or revenue, as the volunteers worded them and as services.
pub data Earmark { purposes: List<Text>, services: List<ServiceId> }

pub fn Earmark.sentence(self) -> Text { "It's earmarked for: {@purposes.join("; ")}." }

pub data Tax {
  name: Text,
  district: DistrictId,
  fund: FundId,
  mills: Mills = 0,
  exemption: Amount = 0,  // the part of a home's value that isn't taxed
  flat: Amount = 0,       // charged to every home, whatever its value
  earmark: Earmark? = none,
  raises: Amount? = none,  // what it brings in altogether in a year
  about: Text = "",
}

pub fn Tax.may_pay_for(self, service: ServiceId) -> Bool {
  if @earmark is some(earmark) { earmark.services.has(service) } else { true }
}

pub fn Tax.taxed_value(self, value: Amount) -> Amount { max(value - @exemption, 0) }

pub fn Tax.charge_on(self, value: Amount) -> Usd {
  claim if value <= @exemption { result == @flat }
  claim if value > @exemption { result == @flat + money.tax_on(value - @exemption, @mills) }

  // An exemption never turns into a refund, and the rate never takes more than the home is worth.
  claim @flat <= result <= @flat + value

  @flat + money.tax_on(@taxed_value(value), @mills)
}

// A tax is described by where this much of it ends up.
pub const sample_amount: Usd = 100

// Shares become whole numbers on this scale, so that no rounding of a float can lose a cent.
const weight_scale = 1e15

type Weight = Int where it >= 1
pub data Share { service: ServiceId, weight: Weight }

// A tax that has been followed to the services that it pays for.
pub type TracedTax {
  pub readonly tax: Tax,
  pub readonly outlets: List<Outlet>,
  pub readonly routes: Routes,  // through what was left of the budget at this tax's turn
  pub readonly shares: List<Share>,
  pub readonly is_mixed: Bool,  // whether it's earmarked, yet its fund pays for other things too
}
  claim @shares.size > 0
  claim every share in @shares { @tax.may_pay_for(share.service) }

// Whether the tax pays nothing toward a service that's wholly covered.
pub spec fn TracedTax.pays_what_is_left(self, budget: Budget) -> Bool {
  every share in @shares { budget.has_left(share.service) }
}

// Returns none if the tax's fund never pays for anything that the tax may pay for.
//
// An earmarked tax is divided as that part of its fund's money is which ends up on its purposes.
pub fn trace_tax(budget: Budget, tax: Tax) -> TracedTax? {
  claim if result is some(traced) { traced.tax == tax and traced.pays_what_is_left(budget) }

  everywhere = flow.outlets(budget, tax.fund)
  var outlets = everywhere.filter(outlet => tax.may_pay_for(outlet.service))
  total = outlets.sum(outlet => outlet.share)
  for edit outlet in outlets { outlet.share /= total }

  var shares = List<Share>()
  for service, group in outlets.group_by(outlet => outlet.service) {
    scaled = (group.sum(outlet => outlet.share) * weight_scale).ceil()
    shares.push(Share { service, weight: scaled.to_int() else panic("a share is at most 1") })
  }

  if shares.is_empty() { return none }
  routes = Routes.from(budget, tax.fund)
  TracedTax { tax, is_mixed: outlets.size < everywhere.size, outlets, routes, shares }
}

// Follows the tax again, now that tied money has come off the budget. Its fund still pays for what
// it did, so `is_mixed` stays.
pub fn TracedTax.retraced(self, budget: Budget) -> TracedTax? {
  claim if result is some(traced) { traced.tax == @tax and traced.pays_what_is_left(budget) }

  TracedTax { ..try trace_tax(budget, @tax), is_mixed: @is_mixed }
}

// What one service gets of an amount. `weight` is its share before any rounding.
pub data Allotment { service: ServiceId, weight: Weight, amount: Usd }

// Returns an allotment for each of `shares`. Each is rounded down, and the cents that are left go
// to those that lost the most.
pub fn TracedTax.divide(self, amount: Usd) -> List<Allotment> {
  require amount >= 0
  claim result.size == @shares.size
  claim every at, share in @shares {
    result[at].service == share.service and result[at].weight == share.weight
  }

  claim result.sum(part => part.amount) == amount
  claim every part in result { part.amount >= 0 }

  // Rounding moves less than a cent to or from any service.
  claim every at, share in @shares {
    whole = @shares.map(each => each.weight).sum()
    (result[at].amount.units * whole - amount.units * share.weight).abs() < whole
  }

  amounts =
    amount.split_by_weights(@shares.map(share => share.weight)) else panic("weights are positive")
  List.filled_by(amounts.size, at => Allotment {
    service: @shares[at].service,
    weight: @shares[at].weight,
    amount: amounts[at],
  })
}
