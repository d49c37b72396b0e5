// The page that says how the receipts are worked out, and lists every tax and fund.
import markup
import ../budget { FundId }
import ../money { short_dollars }
import ../region { TaxId }
import ./layout { Site, paragraph }

pub fn render(site: Site) -> Html {
  budget = site.region.budget
  passed_on = budget.funds.sum(fund => fund.passed_on())

  var taxes = List<Html>(), funds = List<Html>()
  for id: TaxId, _ in site.region.taxes { taxes.push("<li>{site.tax_link(:top, id)}</li>\n") }
  for id: FundId, _ in budget.funds { funds.push("<li>{site.fund_link(:top, id)}</li>\n") }

  site.page(
    :top,
    "How the receipts are worked out",
    """
      <h2>From a home to a bill</h2>
      <p>A home pays the taxes of each district that covers its area. Most are a rate in mills, and a
      mill is $1 for each $1,000 of assessed value. Each tax is rounded to the nearest cent.</p>
      <h2>From a bill to services</h2>
      <p>Each tax is paid into a fund, where it mixes with other money. So if a fund spends a tenth of
      its budget on parks, a tenth of your tax goes to parks. What a fund passes to another is followed
      there and divided again, until all of it has been spent.</p>
      <p>These budgets spend {short_dollars(budget.spent())}. They also pass {short_dollars(passed_on)}
      between funds, which isn't counted a second time.</p>
      <p>An earmarked tax is divided only among the purposes that it was raised for, in proportion to
      how much of its fund's money reaches each one. Other taxes in that fund are still divided
      over its whole budget.</p>
      <h2>From services to lines</h2>
      <p>Each tax is divided into whole cents with none left over, so the lines add up to the bill
      exactly.</p>
      {paragraph(folding_rule(site))}
      <h2>The taxes</h2>
      <ul>
      {taxes}</ul>
      <h2>The funds</h2>
      <ul>
      {funds}</ul>
      """,
  )
}

fn folding_rule(site: Site) -> Text {
  if site.threshold == 0 { return "" }
  "Services that get {site.tiny_share()} share a line with others of their kind. What's still that "
    + "small goes under “Everything else”. A line's page lists all that's in it."
}
