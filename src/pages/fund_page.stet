// The page about one fund, with the budget figures that the receipts rest on.
import markup
import ../budget { FundId, Transfer }
import ../fine
import ../money { Usd, dollars, short_dollars }
import ../region { Revenue, TaxId }
import ./layout { Site, amount_row, amount_table, aside, paragraph }

data Entry { label: Html, amount: Usd, tied: Usd = 0 }

pub fn render(site: Site, id: FundId) -> Html {
  budget = site.region.budget
  fund = budget.funds[id]

  var received = List<Entry>()
  for payer: FundId, other in budget.funds {
    for transfer in other.transfers {
      if transfer.to == id { received.push(transfer_entry(site, payer, transfer)) }
    }
  }

  revenues = site.region.revenues.filter(revenue => revenue.fund == id).map(revenue_entry)
  passed = fund.transfers.map(transfer => transfer_entry(site, transfer.to, transfer))
  spent = fund.spending.map(item => Entry {
    label: "{budget.services[item.service].name}",
    amount: item.amount,
    tied: site.region.costs[Int(item.service)].by_fund.get(id) else 0,
  })

  site.page(:topic, fund.name, """
    {paragraph(fund.about)}
    {taxes_paid_in(site, id)}
    {table_of("Its other revenues", revenues)}
    {table_of("What it gets from other funds", received)}
    {table_of("What it spends", spent)}
    {table_of("What it passes to other funds", passed)}
    <p><small>Money that's passed on counts as spending only in the fund that finally spends it.
    What's marked as tied is paid for by earmarked fees, grants and levies, and other taxes are
    divided over what's left. A fund may also have income that isn't shown here.</small></p>
    """)
}

fn transfer_entry(site: Site, other_end: FundId, transfer: Transfer) -> Entry {
  label = site.fund_link(:topic, other_end)
  Entry { label, amount: transfer.amount, tied: fine.rounded(transfer.tied) }
}

fn revenue_entry(revenue: Revenue) -> Entry {
  purposes = if revenue.earmark is some(earmark) { earmark.sentence() } else { "" }
  Entry { label: "{revenue.name}{aside(revenue.about)}{aside(purposes)}", amount: revenue.amount }
}

fn taxes_paid_in(site: Site, fund: FundId) -> Html {
  var items = List<Html>()
  for id: TaxId, traced in site.region.taxes {
    if traced.tax.fund != fund { continue }
    raises = if traced.tax.raises is some(amount) {
      "It raises {short_dollars(amount)} a year."
    } else {
      ""
    }

    items.push("<li>{site.tax_link(:topic, id)}{aside(raises)}</li>\n")
  }

  if items.is_empty() { "" } else { "<h2>Taxes that are paid into it</h2>\n<ul>\n{items}</ul>" }
}

// Puts the largest amount first. A table with no rows is left out.
fn table_of(caption: Str, entries: [Entry]) -> Html {
  if entries.is_empty() { return "" }
  is_any_tied = entries.any(entry => entry.tied > 0)
  rows = entries.sorted_by(entry => -entry.amount).map(entry => {
    split = "{dollars(entry.tied)} tied, {dollars(entry.amount - entry.tied)} left"
    amount_row("{entry.label}{aside(if is_any_tied { split } else { "" })}", entry.amount)
  })

  amount_table(caption, rows, entries.sum(entry => entry.amount))
}
