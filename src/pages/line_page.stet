// The page that explains one line of one receipt.
import markup
import ../bill { Payment }
import ../budget { ServiceId }
import ../costs { Cost }
import ../flow { Outlet, Routes }
import ../money { Usd, dollars, percent, short_dollars }
import ../receipt { Item, Line }
import ../region { TaxId }
import ../tied { Source }
import ./layout { Level, Site, amount_table, aside, paragraph }
import ./receipt_page { Sample }

// The pieces of these pages that are the same for every home, and so are written just once: the
// routes from each tax to each service, and each service's budget.
pub type Snippets { route_lists: Map<(TaxId, ServiceId), Html>, budgets: List<ServiceBudget> }

// A service's budget, and a row for each of its tied sources, largest first.
data ServiceBudget { summary: Html, tied: Usd, rows: List<TiedRow> }
data TiedRow { source: Source, amount: Usd, html: Html }

pub fn Snippets.new(site: Site) -> Snippets {
  var route_lists = Map<(TaxId, ServiceId), Html>()
  for id: TaxId, traced in site.region.taxes {
    for service, outlets in traced.outlets.group_by(outlet => outlet.service) {
      route_lists[(id, service)] = route_list(site, traced.routes, outlets)
    }
  }

  Snippets { route_lists, budgets: site.region.costs.map(cost => service_budget(site, cost)) }
}

fn service_budget(site: Site, cost: Cost) -> ServiceBudget {
  var summary = "Its whole budget is {short_dollars(cost.spent)} a year. "
    + "That's the total for all funds, including any that serve other areas."
  if cost.tied > 0 {
    left = short_dollars(cost.spent - cost.tied)
    summary.add(" Tied money pays for {short_dollars(cost.tied)} of that, which leaves {left}.")
  }

  rows = cost.by_source.map((source, amount) => {
    TiedRow { source, amount, html: layout.amount_row(source_label(site, source), amount) }
  })

  ServiceBudget {
    summary: paragraph(summary),
    tied: cost.tied,
    rows: rows.sorted_by(row => -row.amount),
  }
}

// A tax that isn't on the bill isn't named, or a resident would think that it pays for their own
// area's service.
fn tied_table(site: Site, sample: Sample, budget: ServiceBudget) -> Html {
  if budget.tied == 0 { return "" }

  var rows = List<Html>(), elsewhere = Usd(0)
  for row in budget.rows {
    if row.source is :tax(id) and not sample.receipt.bill.charges.any(charge => charge.tax == id) {
      elsewhere += row.amount
    } else {
      rows.push(row.html)
    }
  }

  if elsewhere > 0 {
    area = site.region.areas[sample.area]
    rows.push(layout.amount_row("Taxes not charged in {area.name}", elsewhere))
  }

  amount_table("Tied money in its budget", rows, budget.tied)
}

fn source_label(site: Site, source: Source) -> Html {
  match source {
    :tax(id) => site.tax_link(:receipt, id)
    :revenue(id) => {
      revenue = site.region.revenues[id]
      "{revenue.name}<small>Paid into {site.fund_link(:receipt, revenue.fund)}</small>"
    }
  }
}

const max_routes = 5

// Takes one tax's outlets for one service, which has one in each fund that spends on it.
fn route_list(site: Site, routes: Routes, outlets: [Outlet]) -> Html {
  largest_first = outlets.sorted_by(outlet => -outlet.share)
  listed = largest_first.first_items(max_routes).map(outlet => route_item(site, routes, outlet))
  rest = outlets.size - listed.size
  "<ul class='routes'>{listed}</ul>{aside(if rest > 0 { "and {rest} more" } else { "" })}"
}

fn route_item(site: Site, routes: Routes, outlet: Outlet) -> Html {
  stops: List<Html> = routes.to(outlet.fund).map(fund => "{site.fund_link(:receipt, fund)} → ")
  "<li>{stops}{site.region.budget.services[outlet.service].name}</li>"
}

pub fn render(site: Site, snippets: Snippets, sample: Sample, line: Line) -> Html {
  total = sample.receipt.bill.total()
  back = Level.receipt.link(site.receipt_path(sample.area, sample.home), sample.name(site))
  is_folded = line.label is not :service(_)
  sections = line.items().map(item => item_section(site, snippets, sample, item, is_folded))

  site.page(:receipt, sample.receipt.title_of(site.region.budget, line), """
    <p class="lead">This line is <b>{dollars(line.amount())}</b>, or {percent(line.amount(), total)}
    of the {dollars(total)} bill for {back}.</p>
    {paragraph(reason_for_folding(site, line))}
    {sections}
    <p><small>The arrows show the most direct route to each fund that does the spending, or to the
    {max_routes} that spend the most of a tax. The amounts include money that takes any other route.</small></p>
    """)
}

fn reason_for_folding(site: Site, line: Line) -> Text {
  match line.label {
    :service(_) => ""
    :rest_of(group) => "It gathers the services under {group} that each get {site.tiny_share()}."
    :everything_else => "It gathers services of several kinds that each get {site.tiny_share()}."
  }
}

fn item_section(
  site: Site,
  snippets: Snippets,
  sample: Sample,
  item: Item,
  is_folded: Bool,
) -> Html {
  service = site.region.budget.services[item.service]
  budget = snippets.budgets[Int(item.service)]
  heading: Html = if is_folded { "<h2>{service.name}</h2>" } else { "" }
  rows = item.payments
    .sorted_by(payment => -payment.amount)
    .map(payment => payment_row(site, snippets, sample, payment))
  """
    {heading}
    {paragraph(service.about)}
    {amount_table("Taxes that pay for it", rows, item.amount)}
    {budget.summary}
    {tied_table(site, sample, budget)}
    """
}

fn payment_row(site: Site, snippets: Snippets, sample: Sample, payment: Payment) -> Html {
  charge = sample.receipt.bill.charges.first_where(charge => charge.tax == payment.tax)
    else panic("a payment is part of a charge")
  routes = snippets.route_lists.get((payment.tax, payment.service))
    else panic("a tax has an outlet for each service that it pays for")

  var share = "{percent(payment.amount, charge.amount)} of the {dollars(charge.amount)} that this tax charges."
  if site.region.taxes[payment.tax].tax.earmark is some(earmark) {
    share.add(" {earmark.sentence()}")
  }

  link = site.tax_link(:receipt, payment.tax)
  layout.amount_row("{link}{aside(share)}{routes}", payment.amount)
}
