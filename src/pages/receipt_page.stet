// The receipt of one sample home in one area.
import markup
import ../bill { Charge }
import ../money { Amount, dollars, percent, short_dollars }
import ../receipt { Line, Receipt }
import ../region { AreaId, HomeId }
import ../tax { Tax }
import ./layout { Level, Site, amount_row, amount_table, aside, share_row }

pub data Sample { area: AreaId, home: HomeId, receipt: Receipt }

pub fn Sample.name(self, site: Site) -> Text {
  "{site.region.homes[@home].name} in {site.region.areas[@area].name}"
}

pub fn render(site: Site, sample: Sample) -> Html {
  value = site.region.homes[sample.home].value
  total = sample.receipt.bill.total()
  paths = site.line_paths(sample.area, sample.home, sample.receipt)
  lines =
    List.filled_by(paths.size, at => line_row(site, sample, sample.receipt.lines[at], paths[at]))
  charges = sample.receipt.bill.charges
    .sorted_by(charge => site.region.taxes[charge.tax].tax.district)
    .map(charge => charge_row(site, charge, value))

  site.page(:receipt, sample.name(site), """
    <p class="lead">A home that's assessed at {short_dollars(value)} pays <b>{dollars(total)}</b> a
    year here. Choose any line to see how the money gets there.</p>
    {amount_table("What it buys", lines, total)}
    {amount_table("Who charges it", charges, total)}
    """)
}

fn line_row(site: Site, sample: Sample, line: Line, path: Str) -> Html {
  budget = site.region.budget
  link = Level.receipt.link(path, sample.receipt.title_of(budget, line))
  services = line.items().map(item => budget.services[item.service].name)
  contents = if line.label is :service(_) { "" } else { summary_of(services) }
  (amount, total) = (line.amount(), sample.receipt.bill.total())
  share_row("{link}{aside(contents)}", amount, total, percent(amount, total))
}

const names_in_summary = 4

fn summary_of(names: [Text]) -> Text {
  listed = names.first_items(names_in_summary).join(", ")
  if names.size > names_in_summary {
    "{listed} and {names.size - names_in_summary} more"
  } else {
    listed
  }
}

fn charge_row(site: Site, charge: Charge, value: Amount) -> Html {
  levied = site.region.taxes[charge.tax].tax
  amount_row("{site.tax_link(:receipt, charge.tax)}{aside(working(levied, value))}", charge.amount)
}

// Shows how a charge was worked out, so that a resident can repeat it for their own home.
fn working(levied: Tax, value: Amount) -> Text {
  flat = "{short_dollars(levied.flat)} for each home"
  if levied.mills == 0 { return flat }

  var text = "{money.mills_text(levied.mills)} on {short_dollars(levied.taxed_value(value))}"
  if levied.exemption > 0 {
    text.add(", after an exemption of {short_dollars(levied.exemption)}")
  }

  if levied.flat > 0 { text.add(", plus {flat}") }
  text
}
