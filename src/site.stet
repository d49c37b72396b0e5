// Decides which pages there are, and makes them. pages/layout.stet says where each one goes.
import ./bill
import ./budget { FundId }
import ./folding { Threshold }
import ./pages/front
import ./pages/fund_page
import ./pages/layout { Site }
import ./pages/line_page { Snippets }
import ./pages/method_page
import ./pages/receipt_page { Sample }
import ./pages/tax_page
import ./receipt
import ./region { AreaId, HomeId, Region, TaxId }

const stylesheet: Str = embed "pages/style.css"

// A few files that are made together. A large site is saved a part at a time, so that it never has
// to be in memory.
pub type Part = front | tax(TaxId) | fund(FundId) | receipt(AreaId, HomeId)

pub fn parts_of(region: Region) -> List<Part> {
  var parts: List<Part> = [:front]
  for id: TaxId, _ in region.taxes { parts.push(:tax(id)) }
  for id: FundId, _ in region.budget.funds { parts.push(:fund(id)) }
  for area: AreaId, _ in region.areas {
    for home: HomeId, _ in region.homes { parts.push(:receipt(area, home)) }
  }

  parts
}

pub type Generator { site: Site, snippets: Snippets }

pub fn Generator.new(region: Region, title: Str, threshold: Threshold) -> Generator {
  site = Site.new(region, title, threshold)
  Generator { snippets: Snippets.new(site), site }
}

// Passes `add` the path and the contents of each file.
pub fn Generator.generate<E>(self, part: Part, add: fn(Str, Str) fails E) {
  match part {
    :front => {
      add(layout.stylesheet_path, stylesheet)
      add(layout.front_path, front.index_page(@site).text())
      add(layout.method_path, method_page.render(@site).text())
    }
    :tax(id) => add(@site.tax_path(id), tax_page.render(@site, id).text())
    :fund(id) => add(@site.fund_path(id), fund_page.render(@site, id).text())
    :receipt(area, home) => {
      region = @site.region
      owed = bill.bill_for(region, area, region.homes[home].value)
      sample = Sample {
        area,
        home,
        receipt: receipt.receipt_for(region.budget, owed, @site.threshold),
      }

      add(@site.receipt_path(area, home), receipt_page.render(@site, sample).text())
      for at, path in @site.line_paths(area, home, sample.receipt) {
        add(path, line_page.render(@site, @snippets, sample, sample.receipt.lines[at]).text())
      }
    }
  }
}
