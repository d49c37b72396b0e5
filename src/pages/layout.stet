// What all the pages share: their frame, their addresses and a few small parts.
import markup
import ../budget { FundId }
import ../folding { Threshold }
import ../money { Usd, dollars }
import ../receipt { Receipt }
import ../region { AreaId, HomeId, Region, TaxId }
import ../slugs

pub type Site {
  pub readonly region: read Region,
  pub readonly title: Str,
  pub readonly threshold: Threshold,
  area_slugs: List<Text>,
  home_slugs: List<Text>,
  tax_slugs: List<Text>,
  fund_slugs: List<Text>,
}

pub fn Site.new(region: Region, title: Str, threshold: Threshold) -> Site {
  Site {
    region,
    title,
    threshold,
    area_slugs: slugs.for_names(region.areas.map(area => area.name)),
    home_slugs: slugs.for_names(region.homes.map(home => home.name)),
    tax_slugs: slugs.for_names(region.taxes.map(traced => region.full_name(traced.tax))),
    fund_slugs: slugs.for_names(region.budget.funds.map(fund => fund.name)),
  }
}

// How deep a page is. Links are relative, so the site works from a disk, or under any address.
pub table Level | way_to_top: Literal {
  top           | "."
  topic         | ".."
  receipt       | "../../.."
}

// Returns a link from a page at this level to one of the paths below. Those are made of slugs, so
// nothing in them needs escaping.
pub fn Level.link(self, path: Str, words: Str) -> Html {
  href = if self is :top { "./{path}" } else { "./{@way_to_top}/{path}" }
  "<a href='{href}'>{words}</a>"
}

pub const front_path = "index.html"
pub const method_path = "how-it-works.html"
pub const stylesheet_path: Literal = "style.css"

fn Site.receipt_folder(self, area: AreaId, home: HomeId) -> Text {
  "receipts/{@area_slugs[Int(area)]}/{@home_slugs[Int(home)]}"
}

pub fn Site.receipt_path(self, area: AreaId, home: HomeId) -> Text {
  "{@receipt_folder(area, home)}/index.html"
}

// Returns the path of the page that explains each of a receipt's lines.
pub fn Site.line_paths(self, area: AreaId, home: HomeId, receipt: Receipt) -> List<Text> {
  folder = @receipt_folder(area, home)
  titles = receipt.lines.map(line => receipt.title_of(@region.budget, line))
  slugs.for_names(titles).map(slug => "{folder}/line-{slug}.html")
}

pub fn Site.tax_path(self, id: TaxId) -> Text { "taxes/{@tax_slugs[Int(id)]}.html" }

pub fn Site.tax_link(self, level: Level, id: TaxId) -> Html {
  level.link(@tax_path(id), @region.full_name(@region.taxes[id].tax))
}

pub fn Site.fund_path(self, id: FundId) -> Text { "funds/{@fund_slugs[Int(id)]}.html" }

pub fn Site.fund_link(self, level: Level, id: FundId) -> Html {
  level.link(@fund_path(id), @region.budget.funds[id].name)
}

pub fn Site.page(self, level: Level, heading: Str, body: Html) -> Html {
  """
    <!doctype html>
    <html lang="en">
    <head>
    <meta charset="utf-8">
    <meta name="viewport" content="width=device-width, initial-scale=1">
    <title>{heading} – {@title}</title>
    <link rel='stylesheet' href='{level.way_to_top}/{stylesheet_path}'>
    </head>
    <body>
    <nav>{level.link(front_path, @title)} {level.link(method_path, "How it works")}</nav>
    <main>
    <h1>{heading}</h1>
    {body}
    </main>
    <footer>These are sample receipts, worked out from budgets. They aren't tax bills.</footer>
    </body>
    </html>

    """
}

pub fn Site.tiny_share(self) -> Text {
  "less than {@threshold.text().without_trailing_zeros()}% of the bill"
}

// These two give nothing for a blank text.
pub fn paragraph(text: Str) -> Html {
  if text.is_empty() { "" } else { "<p>{text}</p>" }
}

pub fn aside(text: Str) -> Html {
  if text.is_empty() { "" } else { "<small>{text}</small>" }
}

pub fn amount_row(label: Html, amount: Usd) -> Html {
  "<tr><th scope='row'>{label}</th><td>{dollars(amount)}</td></tr>\n"
}

// A row with a bar as long as its share of the total.
pub fn share_row(label: Html, amount: Usd, total: Usd, percentage: Str) -> Html {
  require 0 <= amount <= total

  width = if total == 0 { 0 } else { amount.units.mul_div(100, total.units, :up) else never }
  bar: Html = "<span class='bar' style='width:{width}%'></span>"
  "<tr><th scope='row'>{label}{bar}</th><td>{dollars(amount)}{aside(percentage)}</td></tr>\n"
}

pub fn amount_table(caption: Str, rows: [Html], total: Usd) -> Html {
  """
    <table>
    <caption>{caption}</caption>
    <tbody>
    {rows}</tbody>
    <tfoot>{amount_row("Total", total)}</tfoot>
    </table>

    """
}
