// Lays out what `check` and `costs` print. Each report passes `add` a line at a time.
import ./bill
import ./money { Usd, dollars }
import ./region { AreaId, Region }
import ./tax { TracedTax }

// Volunteers can compare these with real bills before they publish.
pub fn bills(region: Region, add: fn(Str)) {
  for id: AreaId, area in region.areas {
    for home in region.homes {
      total = bill.bill_for(region, id, home.value).total()
      add("{area.name}, {home.name}: {dollars(total)}")
    }
  }
}

// Volunteers can compare these with the published budget.
pub fn costs(region: Region, add: fn(Str)) {
  for at, cost in region.costs {
    add(cost_line(region.budget.services[at].name, cost.spent, cost.tied))
  }

  add(cost_line("Total", region.costs.sum(cost => cost.spent), region.costs.sum(cost => cost.tied)))
  for traced in region.taxes { add(tax_line(region, traced)) }
}

fn cost_line(name: Str, spent: Usd, tied: Usd) -> Text {
  "{name}: {dollars(spent)} spent, {dollars(tied)} tied, {dollars(spent - tied)} left"
}

fn tax_line(region: Region, traced: TracedTax) -> Text {
  parts = traced.divide(tax.sample_amount)
    .filter(part => part.amount > 0)
    .sorted_by(part => part.service)
    .map(part => "{region.budget.services[part.service].name} {dollars(part.amount)}")
  "{region.full_name(traced.tax)}: {parts.join("; ")}"
}
