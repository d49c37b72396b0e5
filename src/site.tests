// Tests rules that span several kinds of page. Each kind's own tests are beside it, in pages/.
import ./costs { Cost }
import ./counties { County, Levy, district_count, district_of, numbers, tax_count, tax_name }
import ./data_files { DataFiles, small_county }
import ./fixtures { fund_count, service_count }
import ./money { Usd, dollars, short_dollars }
import ./pages/reading {
  between, heading_of, number_after, page_at, parse_dollars, rows_in, services_on, site_of,
}

test "names are shown as text, whatever is in them" {
  county = DataFiles(file => {
    var text = small_county().text_of(file)
    for name in ["Town", "House", "Police", "General", "City", "Levy"] {
      text = text.replace(name, "<script>{name}")
    }

    text
  })

  files = site_of(county.load())
  expect files.all((_, contents) => not contents.contains("<script"))
  expect page_at(files, "index.html").contains("&lt;script&gt;Town")
}

type GrantAmount = Usd where 0 <= it <= 10
data Grant { fund: fixtures.FundNumber, amount: GrantAmount, services: [fixtures.ServiceNumber; 3] }
type Grants = List<Grant> where it.size <= 8

// Every fund of a generated county spends at least $100 on each service, so it has room for these.
test "the pages count each grant once, only toward its purposes, and change no bill" (
  seed: u32,
  grants: Grants,
) {
  // A bill that's large enough has a line for nearly every service.
  var county = counties.generate(seed)
  county.homes = [1_000_000_000_000]
  county.taxes[0] = Levy { fund: 0, mills: 1000, exemption: 0, flat: 0, earmark: [] }
  revenues = List.filled_by(grants.size, n => {
    earmark = grants[n].services.map(service => "Service {service}").join(";")
    "Grant {n},Fund {grants[n].fund},{grants[n].amount},{earmark}"
  })

  files = site_of(county.files().plus_rows(:revenues, revenues.join("\n")).load(), 0)
  expect page_at(files, "index.html") == page_at(site_of(county.files().load()), "index.html")

  var all_tied = Usd(0)
  for service in 0..service_count {
    page = page_at(files, "receipts/area-0/home-0/line-service-{service}.html")
    expect page.contains(
      "budget is {short_dollars(county.spending.sum(fund => fund[service]))} a year"
    )

    var by_source = Usd(0)
    for row in rows_in(page, "Tied money in its budget").filter(row => row.starts_with("Grant")) {
      expect grants[number_after(row, "Grant")].services.has(service)
      by_source += parse_dollars(row.cut_last(' ').1 else panic("a row ends with its amount"))
    }

    by_fund = numbers(fund_count)
      .flat_map(fund => rows_in(page_at(files, "funds/fund-{fund}.html"), "What it spends"))
      .filter(row => row.starts_with("Service {service} ") and row.contains(" tied"))
      .sum(row => parse_dollars(row.words().list()[2]))
    expect by_fund == by_source
    all_tied += by_source
  }

  expect all_tied == grants.sum(grant => Usd(grant.amount))
}

// Returns what an area's residents should read of a service's tied money, if it's all from taxes.
fn tied_rows(county: County, area: Int, cost: Cost) -> List<Text> {
  var rows = List<Text>(), elsewhere = Usd(0)
  for entry in cost.by_source.entry_list().sorted_by(entry => -entry.value) {
    :tax(id) = entry.key else panic("there are no revenues")
    if county.is_covered(area, district_of(Int(id))) {
      rows.push("{tax_name(Int(id))} {dollars(entry.value)}")
    } else {
      elsewhere += entry.value
    }
  }

  if elsewhere > 0 {
    rows.push("Taxes not charged in Area {area} {dollars(elsewhere)}")
  }

  if cost.tied > 0 { rows.push("Total {dollars(cost.tied)}") }
  rows
}

// Every fund of a generated county has room for these too.
test "an area's pages name no district that doesn't cover it, and still count all tied money" (
  seed: u32,
  raises: [GrantAmount; tax_count],
  threshold: Threshold,
) {
  county = counties.generate(seed)
  region = county.files().plus_column(:taxes, "raises", raises.map(amount => "{amount}")).load()
  files = site_of(region, threshold)
  for path, page in files {
    if not path.starts_with("receipts/") { continue }
    area = number_after(heading_of(page_at(files, "{path.cut_last('/').0}/index.html")), "Area")
    for district in 0..district_count {
      if not county.is_covered(area, district) { expect not page.contains("District {district}") }
    }

    if path.ends_with("index.html") { continue }
    expect rows_in(page, "Tied money in its budget") == services_on(page)
      .flat_map(name => tied_rows(county, area, region.costs[number_after(name, "Service")]))
  }
}
