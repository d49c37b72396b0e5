import ../counties { County, CountyArea, CountyHome, bill_in, charge_of, district_of, tax_name }
import ../data_files { small_county, tied_county, town }
import ../fixtures { BudgetEntry, TaxingDistrict, region_with_home }
import ../folding { Threshold }
import ../money { Amount }
import ../region { AreaId }
import ./reading {
  amount_cells, amounts_in, between, heading_of, number_after, page_at, page_behind, rows_in,
  services_on, site_of, words_in,
}

fn routes_on(page: Str) -> List<Text> {
  between(page, "<li>", "</li>").map(route => words_in(route))
}

test "a line's page shows each tax that pays for it, and the route that the money takes" {
  files = site_of(small_county().load())
  police = page_at(files, "receipts/town/house/line-police.html")
  expect amounts_in(police, "Taxes that pay for it") == [600, 300, 900]
  expect police.contains("75.0% of the $400.00") and police.contains("earmarked for: Safety")

  books = page_at(files, "receipts/town/house/line-books.html")
  expect routes_on(books) == ["General → Library → Books"]
  expect books.contains("General</a> → <a") and books.contains("Library</a> → Books")
  expect not page_at(files, "receipts/farms/house/line-police.html").contains("City")
}

test "a folded line's page has each service in it" {
  page = page_at(
    site_of(small_county().load(), threshold: 25),
    "receipts/town/house/line-everything-else.html",
  )
  expect between(page, "<h2>", "</h2>") == ["Fire", "Books"]
  expect page.contains("less than 25% of the bill")
  expect not page_at(site_of(small_county().load()), "receipts/town/house/line-fire.html")
    .contains("<h2>")
}

test "a line's page describes its service, and has a route to each fund that pays for it" {
  county = small_county()
    .plus_column(:services, "about", ["", "", "Two branches."])
    .plus_rows(:spending, "General,Books,5")
  files = site_of(county.load())
  page = page_at(files, "receipts/town/house/line-books.html")
  expect page.contains("Two branches.")
  expect routes_on(page) == ["General → Library → Books", "General → Books"]
}

test "a route never crosses a transfer that was used up before its tax's turn" {
  county = small_county()
    .plus_rows(:funds, "Trust\nArchive\nRecords")
    .plus_rows(:spending, "Archive,Fire,10")
    .plus_rows(:transfers, "Library,Archive,5\nGeneral,Trust,5\nTrust,Records,5\nRecords,Archive,5")
    .with_rows(:taxes, "County,Levy,5,General,\nCity,Reading,2,General,Books")
    .plus_column(:taxes, "raises", ["", "20"])
  files = site_of(county.load())

  // The Reading levy uses up the transfer to Library, which is on the shortest route to Archive.
  expect routes_on(page_at(files, "receipts/town/house/line-books.html"))
    == ["General → Library → Books"]
  expect routes_on(page_at(files, "receipts/town/house/line-fire.html"))
    == ["General → Fire", "General → Trust → Records → Archive → Fire"]
}

test "a line's page lists the five largest routes, and counts the rest" {
  // The one tax goes to a general fund, which passes each town what it spends on roads.
  towns = [1, 2, 3, 4, 5, 6, 7]
  county = town()
    .with_rows(:services, "Roads,Transport")
    .plus_rows(:funds, towns.map(n => "Town {n}").join("\n"))
    .with_rows(:spending, towns.map(n => "Town {n},Roads,{n * 1000}").join("\n"))
    .with_rows(:transfers, towns.map(n => "General,Town {n},{n * 1000}").join("\n"))
    .with_rows(:districts, "County,*")
    .with_rows(:taxes, "County,General levy,8,General,,")
  files = site_of(county.load())
  page = page_at(files, "receipts/center/house/line-roads.html")
  expect routes_on(page) == [7, 6, 5, 4, 3].map(n => "General → Town {n} → Roads")
  expect words_in(page).contains("Town 3 → Roads and 2 more $800.00")
  expect files.size == 14
}

// What a town spends on roads and on parks, and the part of its roads that a grant pays for.
data Town { roads: Dollars, parks: Dollars, grant_percent: GrantPercent }
type Dollars = Int where 1 <= it <= 1000
type GrantPercent = Int where 0 <= it <= 99
type TownCount = Int where 1 <= it <= 12

fn Town.grant(self) -> Usd { Usd(0.01) * (@roads * @grant_percent) }

// The scale keeps any two different fractions apart.
fn Town.share_of(self, is_roads: Bool) -> Int {
  (roads, parks) = (@roads * 100 - @grant().units, @parks * 100)
  (if is_roads { roads } else { parks }) * 1_000_000_000_000 / (roads + parks)
}

// Each town gets $1 from the county. So what it spends of the county's tax on a service is the
// service's share of what it has left to pay for, which needn't follow what it spends in all.
test "each tax and service has the routes that carry the most, up to five, and a count of the rest" (
  all_towns: [Town; 12],
  count: TownCount,
  threshold: Threshold,
) {
  towns = all_towns[..count]
  var county = town()
    .with_rows(:services, "Roads,All\nParks,All")
    .with_rows(:districts, "County,*")
    .with_rows(:taxes, "County,One,8,General,,\nCounty,Other,9,General,,")
    .with_rows(:homes, "House,1000000000")
  for n, budget in towns {
    county = county
      .plus_rows(:funds, "Town {n}")
      .plus_rows(:spending, "Town {n},Roads,{budget.roads}\nTown {n},Parks,{budget.parks}")
      .plus_rows(:transfers, "General,Town {n},1")
      .plus_rows(:revenues, "Grant,Town {n},{budget.grant()},Roads")
  }

  files = site_of(county.load(), threshold)
  payments =
    files.values().flat_map(page => between(page, "<tr>", "</tr>")).filter(row => row.contains("→"))
  expect payments.size == 4
  for row in payments {
    shares = towns.map(budget => budget.share_of(is_roads: row.contains("Roads")))
    listed = routes_on(row).map(route => route.words().list()[3].to_int() else panic("{route}"))
    expect Set.of(listed).size == listed.size == min(count, 5)
    expect listed.map(n => shares[n]) == shares.sorted().reversed().first_items(5)
    expect between(words_in(row), " and ", " $").join("")
      == if count > 5 { "{count - 5} more" } else { "" }
  }
}

const for_all_funds = "That's the total for all funds, including any that serve other areas."

test "a line's page gives its service's budget, and the tied sources that help pay for it" {
  files = site_of(tied_county().load())
  books = page_at(files, "receipts/farms/house/line-books.html")
  expect words_in(books).contains(
    "Its whole budget is $50 a year. {for_all_funds} Tied money pays for $20 of that, which leaves $30."
  )
  expect rows_in(books, "Tied money in its budget")
    == ["State <grant> Paid into General $15.00", "Fines Paid into Library $5.00", "Total $20.00"]
  expect rows_in(page_at(files, "receipts/town/house/line-police.html"), "Tied money in its budget")
    == ["City: Guard $30.02", "Total $30.02"]

  untied = page_at(site_of(small_county().load()), "receipts/town/house/line-fire.html")
  expect words_in(untied).contains("Its whole budget is $20 a year. {for_all_funds}")
  expect not untied.contains("Tied")
}

test "a line's page says that a budget spans areas, and gives other areas' taxes one last row" {
  county = town()
    .with_rows(:services, "Fire,Safety")
    .with_rows(:funds, "City Fund\nRural Fund")
    .with_rows(:spending, "City Fund,Fire,6000\nRural Fund,Fire,4000")
    .with_rows(:revenues, "State grant,City Fund,500,Fire")
    .with_rows(:areas, "Center\nHills")
    .with_rows(:districts, "City,Center\nRural,Hills")
    .with_rows(:taxes, """
      City,General levy,8,City Fund,,
      Rural,Fire levy,2,Rural Fund,Fire,2000
      Rural,Engine levy,1,Rural Fund,Fire,1000
      """)
  files = site_of(county.load())
  expect files.size == 12

  center = page_at(files, "receipts/center/house/line-fire.html")
  expect rows_in(center, "Tied money in its budget") == [
    "State grant Paid into City Fund $500.00",
    "Taxes not charged in Center $3,000.00",
    "Total $3,500.00",
  ]
  expect words_in(center).contains("Its whole budget is $10,000 a year. {for_all_funds}")

  expect rows_in(page_at(files, "receipts/hills/house/line-fire.html"), "Tied money in its budget")
    == [
      "Rural: Fire levy $2,000.00",
      "Rural: Engine levy $1,000.00",
      "State grant Paid into City Fund $500.00",
      "Total $3,500.00",
    ]
}

test "a folded line's page gives the budget of each service in it" {
  page = page_at(
    site_of(tied_county().load(), threshold: 25),
    "receipts/town/house/line-everything-else.html",
  )
  expect between(page, "<h2>", "</h2>") == ["Fire", "Books"]
  expect between(page, "whole budget is ", " ") == ["$20", "$50"]
}

test "each line links to a page whose amounts add up to it" (
  entries: List<BudgetEntry>,
  districts: List<TaxingDistrict>,
  value: Amount,
  threshold: Threshold,
) {
  files = site_of(region_with_home(entries, districts, value), threshold)
  folder = "receipts/area-0/home"
  page = page_at(files, "{folder}/index.html")
  amounts = amounts_in(page, "What it buys")
  links = between(page, "{folder}/line-", ".html")
  expect links.size == amounts.size - 1
  for at, link in links {
    explanation = page_at(files, "{folder}/line-{link}.html")
    expect amount_cells(between(explanation, "<tbody>", "</tbody>").join("")).sum() == amounts[at]
  }
}

// A row of a line's page: what one tax pays for one service.
data Paid { tax: Int, service: Int, amount: Usd }

// Reads a line's page, and checks its totals and its percentages on the way.
fn payments_on(page: Str, county: County, value: Usd) -> List<Paid> {
  services = services_on(page)
  tables = between(page, "<table>", "</table>")
  expect tables.size == services.size

  var found = List<Paid>()
  for at, table_html in tables {
    service = number_after(services[at], "Service")
    var amounts = amount_cells(table_html)
    total = amounts.pop()
    expect total == amounts.sum()
    for position, amount in amounts {
      row = words_in(between(table_html, "<tr>", "</tr>")[position])
      tax = number_after(row, "Tax")
      charge = charge_of(county.taxes[tax], value)
      expect row.starts_with("{tax_name(tax)} {percent(amount, charge)} of the {dollars(charge)} ")
      found.push(Paid { tax, service, amount })
    }
  }

  found
}

test "a receipt's lines and their pages spend each tax once, and only on what it's for" (
  seed: u32,
  area: CountyArea,
  home: CountyHome,
  threshold: Threshold,
) {
  county = counties.generate(seed)
  files = site_of(county.files().load(), threshold)
  value = county.homes[home]
  total = bill_in(county, area, value)
  receipt = page_at(files, "receipts/area-{area}/home-{home}/index.html")

  var shown = List<Paid>()
  for row in between(between(receipt, "<tbody>", "</tbody>")[0], "<tr>", "</tr>") {
    page = page_behind(files, row)
    paid = payments_on(page, county, value)
    amount = paid.sum(each => each.amount)
    expect words_in(row).starts_with(heading_of(page))
    expect words_in(row).ends_with(" {dollars(amount)} {percent(amount, total)}")
    expect words_in(page).contains(
      "This line is {dollars(amount)} , or {percent(amount, total)} of the {dollars(total)} bill "
        + "for Home {home} in Area {area}"
    )
    shown.append(paid)
  }

  expect shown.all(paid => county.taxes[paid.tax].may_pay_for(paid.service))
  for tax, levy in county.taxes {
    owed = if county.is_covered(area, district_of(tax)) { charge_of(levy, value) } else { 0 }
    expect shown.filter(paid => paid.tax == tax).sum(paid => paid.amount) == owed
  }

  region = county.files().load()
  expect shown.map(paid => (paid.tax, paid.service, paid.amount)).sorted()
    == bill.bill_for(region, AreaId.at(region.areas, area), value).payments
      .map(payment => (Int(payment.tax), Int(payment.service), payment.amount))
      .sorted()
}
