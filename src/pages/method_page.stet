// The page that says how the receipts are worked out, and lists every tax and fund.
import markup
import ../budget { FundId }
import ../money { short_dollars }
import ../region { TaxId }
import ./layout { Site, paragraph }

pub fn render(site: Site) -> Html {
  budget = site.region.budget
  passed_on = budget.funds.sum(fund => fund.passed_on())

  var taxes = List<Html>(), funds = List<Html>()
  for id: TaxId, _ in site.region.taxes { taxes.push("<li>{site.tax_link(:top, id)}</li>\n") }
  for id: FundId, _ in budget.funds { funds.push("<li>{site.fund_link(:top, id)}</li>\n") }

  site.page(
    :top,
    "How the receipts are worked out",
    """
      <h2>From a home to a bill</h2>
      <p>A home pays the taxes of each district that covers its area. Most are a rate in mills, and a
      mill is $1 for each $1,000 of assessed value. Each tax is rounded to the nearest cent.</p>
      <h2>From a bill to services</h2>
      <p>Each tax is paid into a fund, where it mixes with other money. So if parks are a tenth of
      what a fund has left to pay for, a tenth of your tax goes to parks. What a fund passes to another
      is followed there and divided again, until all of it has been spent.</p>
      <p>These budgets spend {short_dollars(budget.spent())}. They also pass {short_dollars(passed_on)}
      between funds, which isn't counted a second time.</p>
      <p>An earmarked tax is divided only among the purposes that it was raised for, in proportion to
      how much of its fund's money reaches each one.</p>
      <h2>Tied money comes off first</h2>
      <p>A fee, a grant or a levy is <em>tied</em> if it's earmarked and we know how much it brings in.
      What it pays for doesn't have to be paid for again. So if a library levy covers the whole cost of
      the libraries, none of your general tax goes to them. That never changes how much you pay.
      These budgets have {short_dollars(site.region.costs.sum(cost => cost.tied))} of tied money.</p>
      <p>Tied sources come off the budget one at a time, starting with those that may pay for the fewest
      services. Among equals, fees and grants go before taxes, each in the order they were entered.
      Each is divided among its purposes through what's left at its turn, and your receipt divides a
      tied tax in the same way.</p>
      <p>It comes off the spending that it pays for, and off a transfer each time it crosses it, except
      on trips that circle back to its own fund. Anything that's left or overdrawn by under half a cent
      counts as used up. Every other tax is then followed through what's left at the end.</p>
      <h2>From services to lines</h2>
      <p>Each tax is divided into whole cents with none left over, so the lines add up to the bill
      exactly.</p>
      {paragraph(folding_rule(site))}
      <h2>The taxes</h2>
      <ul>
      {taxes}</ul>
      <h2>The funds</h2>
      <ul>
      {funds}</ul>
      """,
  )
}

fn folding_rule(site: Site) -> Text {
  if site.threshold == 0 { return "" }
  "Services that get {site.tiny_share()} share a line with others of their kind. What's still that "
    + "small goes under “Everything else”. A line's page lists all that's in it."
}
