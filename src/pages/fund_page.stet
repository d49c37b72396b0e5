// The page about one fund, with the budget figures that the receipts rest on.
import markup
import ../budget { FundId }
import ../money { Usd }
import ../region { TaxId }
import ./layout { Site, amount_row, amount_table, paragraph }

pub fn render(site: Site, id: FundId) -> Html {
  budget = site.region.budget
  fund = budget.funds[id]

  var received = List<(Html, Usd)>()
  for payer: FundId, other in budget.funds {
    for transfer in other.transfers {
      if transfer.to == id {
        received.push((site.fund_link(:topic, payer), transfer.amount))
      }
    }
  }

  spent: List<(Html, Usd)> =
    fund.spending.map(item => ("{budget.services[item.service].name}", item.amount))
  passed: List<(Html, Usd)> =
    fund.transfers.map(transfer => (site.fund_link(:topic, transfer.to), transfer.amount))

  site.page(:topic, fund.name, """
    {paragraph(fund.about)}
    {taxes_paid_in(site, id)}
    {table_of("What it gets from other funds", received)}
    {table_of("What it spends", spent)}
    {table_of("What it passes to other funds", passed)}
    <p><small>Money that's passed on counts as spending only in the fund that finally spends it.
    A fund may also have income that isn't shown here, such as fees and grants.</small></p>
    """)
}

fn taxes_paid_in(site: Site, fund: FundId) -> Html {
  var items = List<Html>()
  for id: TaxId, traced in site.region.taxes {
    if traced.tax.fund == fund { items.push("<li>{site.tax_link(:topic, id)}</li>\n") }
  }

  if items.is_empty() { "" } else { "<h2>Taxes that are paid into it</h2>\n<ul>\n{items}</ul>" }
}

// Puts the largest amount first. A table with no rows is left out.
fn table_of(caption: Str, entries: [(Html, Usd)]) -> Html {
  if entries.is_empty() { return "" }
  rows = entries.sorted_by(entry => -entry.1).map(((label, amount)) => amount_row(label, amount))
  amount_table(caption, rows, entries.sum(entry => entry.1))
}
