// Decides which pages there are, and where each one goes.
import ./bill
import ./budget { FundId }
import ./folding { Threshold }
import ./pages/front
import ./pages/fund_page
import ./pages/layout { Site }
import ./pages/line_page { Trails }
import ./pages/method_page
import ./pages/receipt_page { Sample }
import ./pages/tax_page
import ./receipt
import ./region { AreaId, HomeId, Region, TaxId }

const stylesheet: Str = embed "pages/style.css"

// Passes `add` the path and the contents of each file.
pub fn generate<E>(region: Region, title: Str, threshold: Threshold, add: fn(Str, Str) fails E) {
  site = Site.new(region, title, threshold)
  add("style.css", stylesheet)
  add("index.html", front.index_page(site).text())
  add(layout.method_path, method_page.render(site).text())
  for id: TaxId, _ in region.taxes { add(site.tax_path(id), tax_page.render(site, id).text()) }
  for id: FundId, _ in region.budget.funds {
    add(site.fund_path(id), fund_page.render(site, id).text())
  }

  trails = Trails.new(site)
  for area: AreaId, _ in region.areas {
    for home: HomeId, sample_home in region.homes {
      owed = bill.bill_for(region, area, sample_home.value)
      sample = Sample { area, home, receipt: receipt.receipt_for(region.budget, owed, threshold) }
      add(site.receipt_path(area, home), receipt_page.render(site, sample).text())
      for at, path in sample.line_paths(site) {
        add(path, line_page.render(site, trails, sample, sample.receipt.lines[at]).text())
      }
    }
  }
}
