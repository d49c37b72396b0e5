import ./costs { Cost }
import ./counties {
  County, CountyArea, CountyHome, Levy, area_count, bill_in, charge_of, district_count, district_of,
  numbers, tax_count, tax_name, taxes_in,
}
import ./data_files { DataFiles, small_county, tied_county, town }
import ./fixtures {
  AreaNumber, BudgetEntry, EntryAmount, TaxingDistrict, fund_count, region_with_home, service_count,
}
import ./money { Amount, Usd, dollars, percent, short_dollars }
import ./pages/reading {
  amount_cells, amounts_in, between, heading_of, number_after, page_at, page_behind, parse_dollars,
  rows_in, site_of, words_in,
}

test "a receipt shows what the bill buys, and who charges it" {
  page = page_at(site_of(small_county().load()), "receipts/town/house/index.html")
  expect page.contains("<h1>House in Town</h1>")
  expect amounts_in(page, "What it buys") == [900, 300, 200, 1400]
  expect amounts_in(page, "Who charges it") == [1000, 400, 1400]
  expect page.contains("5 mills on $200,000")
}

test "a folded line names what's in it" {
  page = page_at(site_of(small_county().load(), threshold: 25), "receipts/town/house/index.html")
  expect amounts_in(page, "What it buys") == [900, 500, 1400]
  expect page.contains("Everything else") and page.contains("Fire, Books")
}

test "a long folded line names its largest services, and counts the rest" {
  entries: List<BudgetEntry> =
    [6, 5, 4, 3, 2, 1].map(n => BudgetEntry.spend(0, n - 1, EntryAmount(Usd(n))))
  region = region_with_home(entries, [TaxingDistrict { areas: [0], fund: 0, flat: 21 }], 0)
  expect page_at(site_of(region, 100), "receipts/area-0/home/index.html")
    .contains("Service 5, Service 4, Service 3, Service 2 and 2 more")
}

test "a line's bar is as long as its share of the bill, rounded up" {
  page = page_at(site_of(small_county().load()), "receipts/town/house/index.html")
  expect between(page, "width:", "%") == ["65", "22", "15"]
}

test "a line's page describes its service, and has a route to each fund that pays for it" {
  county = small_county()
    .plus_column(:services, "about", ["", "", "Two branches."])
    .plus_rows(:spending, "General,Books,5")
  files = site_of(county.load())
  page = page_at(files, "receipts/town/house/line-books.html")
  expect page.contains("Two branches.")
  expect routes_on(page) == ["General → Library → Books", "General → Books"]
}

test "a route never crosses a transfer that was used up before its tax's turn" {
  county = small_county()
    .plus_rows(:funds, "Trust\nArchive\nRecords")
    .plus_rows(:spending, "Archive,Fire,10")
    .plus_rows(:transfers, "Library,Archive,5\nGeneral,Trust,5\nTrust,Records,5\nRecords,Archive,5")
    .with_rows(:taxes, "County,Levy,5,General,\nCity,Reading,2,General,Books")
    .plus_column(:taxes, "raises", ["", "20"])
  files = site_of(county.load())

  // The Reading levy uses up the transfer to Library, which is on the shortest route to Archive.
  expect routes_on(page_at(files, "receipts/town/house/line-books.html"))
    == ["General → Library → Books"]
  expect routes_on(page_at(files, "receipts/town/house/line-fire.html"))
    == ["General → Fire", "General → Trust → Records → Archive → Fire"]
}

test "a line's page lists the five largest routes, and counts the rest" {
  // The one tax goes to a general fund, which passes each town what it spends on roads.
  towns = [1, 2, 3, 4, 5, 6, 7]
  county = town()
    .with_rows(:services, "Roads,Transport")
    .plus_rows(:funds, towns.map(n => "Town {n}").join("\n"))
    .with_rows(:spending, towns.map(n => "Town {n},Roads,{n * 1000}").join("\n"))
    .with_rows(:transfers, towns.map(n => "General,Town {n},{n * 1000}").join("\n"))
    .with_rows(:districts, "County,*")
    .with_rows(:taxes, "County,General levy,8,General,,")
  files = site_of(county.load())
  page = page_at(files, "receipts/center/house/line-roads.html")
  expect routes_on(page) == [7, 6, 5, 4, 3].map(n => "General → Town {n} → Roads")
  expect words_in(page).contains("Town 3 → Roads and 2 more $800.00")
  expect files.size == 14
}

// What a town spends on roads and on parks, and the part of its roads that a grant pays for.
data Town { roads: Dollars, parks: Dollars, grant_percent: GrantPercent }
type Dollars = Int where 1 <= it <= 1000
type GrantPercent = Int where 0 <= it <= 99
type TownCount = Int where 1 <= it <= 12

// Each town gets $1 from the county. So what it spends of the county's tax on a service is the
// service's share of what it has left to pay for, which needn't follow what it spends in all.
test "each tax and service has the routes that carry the most, up to five, and a count of the rest" (
  all_towns: [Town; 12],
  count: TownCount,
  threshold: Threshold,
) {
  towns = all_towns[..count]
  var county = town()
    .with_rows(:services, "Roads,All\nParks,All")
    .with_rows(:districts, "County,*")
    .with_rows(:taxes, "County,One,8,General,,\nCounty,Other,9,General,,")
    .with_rows(:homes, "House,1000000000")
  for n, budget in towns {
    county = county
      .plus_rows(:funds, "Town {n}")
      .plus_rows(:spending, "Town {n},Roads,{budget.roads}\nTown {n},Parks,{budget.parks}")
      .plus_rows(:transfers, "General,Town {n},1")
      .plus_rows(:revenues, "Grant,Town {n},{budget.grant()},Roads")
  }

  files = site_of(county.load(), threshold)
  payments =
    files.values().flat_map(page => between(page, "<tr>", "</tr>")).filter(row => row.contains("→"))
  expect payments.size == 4
  for row in payments {
    shares = towns.map(budget => budget.share_of(is_roads: row.contains("Roads")))
    listed = routes_on(row).map(route => route.words().list()[3].to_int() else panic("{route}"))
    expect Set.of(listed).size == listed.size == min(count, 5)
    expect listed.map(n => shares[n]) == shares.sorted().reversed().first_items(5)
    expect between(words_in(row), " and ", " $").join("")
      == if count > 5 { "{count - 5} more" } else { "" }
  }
}

fn Town.grant(self) -> Usd { Usd(0.01) * (@roads * @grant_percent) }

// The scale keeps any two different fractions apart.
fn Town.share_of(self, is_roads: Bool) -> Int {
  (roads, parks) = (@roads * 100 - @grant().units, @parks * 100)
  (if is_roads { roads } else { parks }) * 1_000_000_000_000 / (roads + parks)
}

fn routes_on(page: Str) -> List<Text> {
  between(page, "<li>", "</li>").map(route => words_in(route))
}

test "a line's page shows each tax that pays for it, and the route that the money takes" {
  files = site_of(small_county().load())
  police = page_at(files, "receipts/town/house/line-police.html")
  expect amounts_in(police, "Taxes that pay for it") == [600, 300, 900]
  expect police.contains("75.0% of the $400.00") and police.contains("earmarked for: Safety")

  books = page_at(files, "receipts/town/house/line-books.html")
  expect routes_on(books) == ["General → Library → Books"]
  expect books.contains("General</a> → <a") and books.contains("Library</a> → Books")
  expect not page_at(files, "receipts/farms/house/line-police.html").contains("City")
}

test "a folded line's page has each service in it" {
  page = page_at(
    site_of(small_county().load(), threshold: 25),
    "receipts/town/house/line-everything-else.html",
  )
  expect between(page, "<h2>", "</h2>") == ["Fire", "Books"]
  expect page.contains("less than 25% of the bill")
  expect not page_at(site_of(small_county().load()), "receipts/town/house/line-fire.html")
    .contains("<h2>")
}

test "a tax's page says who pays it, and where each $100 goes" {
  files = site_of(small_county().load())
  levy = page_at(files, "taxes/county-levy.html")
  expect amounts_in(levy, "Where each $100 ends up") == [60, 20, 20, 100]
  expect levy.contains("Town · Farms") and not levy.contains("earmarked")

  guard = page_at(files, "taxes/city-guard.html")
  expect amounts_in(guard, "Where each $100 ends up") == [75, 25, 100]
  expect guard.contains("earmarked for: Safety") and not guard.contains("Farms")
  expect guard.contains("also pays for other things")
}

test "a tax's page doesn't give 0% to a service that the tax pays for" {
  spending = "General,Police,30000000\nGeneral,Fire,1000\nLibrary,Books,50"
  files = site_of(small_county().with_rows(:spending, spending).load())
  expect amounts_in(page_at(files, "receipts/town/house/line-fire.html"), "Taxes that pay for it")
    == [0.03, 0.01, 0.04]
  expect rows_in(page_at(files, "taxes/city-guard.html"), "Where each $100 ends up")
    == ["Police $100.00 >99.9%", "Fire $0.00 <0.1%", "Total $100.00"]
}

test "a fund's page keeps what it spends apart from what it passes on" {
  files = site_of(small_county().load())
  general = page_at(files, "funds/general.html")
  expect amounts_in(general, "What it spends") == [60, 20, 80]
  expect amounts_in(general, "What it passes to other funds") == [20, 20]
  expect general.contains("County: Levy")

  library = page_at(files, "funds/library.html")
  expect amounts_in(library, "What it gets from other funds") == [20, 20]
  expect not library.contains("What it passes")
}

test "a fund's page lists its revenues, and what its taxes raise" {
  files = site_of(tied_county().load())
  general = page_at(files, "funds/general.html")
  expect rows_in(general, "Its other revenues") == [
    "State <grant> For new <books>. It's earmarked for: Books. $15.00",
    "Rents $3.00",
    "Total $18.00",
  ]
  expect between(general, "<li>", "</li>").map(item => words_in(item))
    == ["County: Levy It raises $30 a year.", "City: Guard It raises $40.02 a year."]
  expect amounts_in(page_at(files, "funds/library.html"), "Its other revenues") == [5, 5]
  expect not page_at(site_of(small_county().load()), "funds/general.html")
    .contains("other revenues")
}

test "a fund's page shows how much of each spending and transfer is tied" {
  files = site_of(tied_county().load())
  (general, library) = (page_at(files, "funds/general.html"), page_at(files, "funds/library.html"))
  expect rows_in(general, "What it spends") == [
    "Police $30.02 tied, $29.98 left $60.00",
    "Fire $10.00 tied, $10.00 left $20.00",
    "Total $80.00",
  ]
  expect rows_in(general, "What it passes to other funds")[0]
    == "Library $15.00 tied, $5.00 left $20.00"
  expect rows_in(library, "What it gets from other funds")[0]
    == "General $15.00 tied, $5.00 left $20.00"
  expect rows_in(library, "What it spends")[0] == "Books $20.00 tied, $30.00 left $50.00"
}

const for_all_funds = "That's the total for all funds, including any that serve other areas."

test "a line's page gives its service's budget, and the tied sources that help pay for it" {
  files = site_of(tied_county().load())
  books = page_at(files, "receipts/farms/house/line-books.html")
  expect words_in(books).contains(
    "Its whole budget is $50 a year. {for_all_funds} Tied money pays for $20 of that, which leaves $30."
  )
  expect rows_in(books, "Tied money in its budget")
    == ["State <grant> Paid into General $15.00", "Fines Paid into Library $5.00", "Total $20.00"]
  expect rows_in(page_at(files, "receipts/town/house/line-police.html"), "Tied money in its budget")
    == ["City: Guard $30.02", "Total $30.02"]

  untied = page_at(site_of(small_county().load()), "receipts/town/house/line-fire.html")
  expect words_in(untied).contains("Its whole budget is $20 a year. {for_all_funds}")
  expect not untied.contains("Tied")
}

test "a line's page says that a budget spans areas, and gives other areas' taxes one last row" {
  county = town()
    .with_rows(:services, "Fire,Safety")
    .with_rows(:funds, "City Fund\nRural Fund")
    .with_rows(:spending, "City Fund,Fire,6000\nRural Fund,Fire,4000")
    .with_rows(:revenues, "State grant,City Fund,500,Fire")
    .with_rows(:areas, "Center\nHills")
    .with_rows(:districts, "City,Center\nRural,Hills")
    .with_rows(:taxes, """
      City,General levy,8,City Fund,,
      Rural,Fire levy,2,Rural Fund,Fire,2000
      Rural,Engine levy,1,Rural Fund,Fire,1000
      """)
  files = site_of(county.load())
  expect files.size == 12

  center = page_at(files, "receipts/center/house/line-fire.html")
  expect rows_in(center, "Tied money in its budget") == [
    "State grant Paid into City Fund $500.00",
    "Taxes not charged in Center $3,000.00",
    "Total $3,500.00",
  ]
  expect words_in(center).contains("Its whole budget is $10,000 a year. {for_all_funds}")

  expect rows_in(page_at(files, "receipts/hills/house/line-fire.html"), "Tied money in its budget")
    == [
      "Rural: Fire levy $2,000.00",
      "Rural: Engine levy $1,000.00",
      "State grant Paid into City Fund $500.00",
      "Total $3,500.00",
    ]
}

test "a folded line's page gives the budget of each service in it" {
  page = page_at(
    site_of(tied_county().load(), threshold: 25),
    "receipts/town/house/line-everything-else.html",
  )
  expect between(page, "<h2>", "</h2>") == ["Fire", "Books"]
  expect between(page, "whole budget is ", " ") == ["$20", "$50"]
}

test "how it works explains tied money, and says how much there is" {
  words = words_in(page_at(site_of(tied_county().load()), "how-it-works.html"))
  expect words.contains("Tied money comes off first")
    and words.contains("have $60.02 of tied money")
}

test "the total of the budgets leaves out transfers" {
  page = page_at(site_of(small_county().load()), "how-it-works.html")
  expect page.contains("spend $130. They also pass $20")
}

test "names are shown as text, whatever is in them" {
  county = DataFiles(file => {
    var text = small_county().text_of(file)
    for name in ["Town", "House", "Police", "General", "City", "Levy"] {
      text = text.replace(name, "<script>{name}")
    }

    text
  })

  files = site_of(county.load())
  expect files.all((_, contents) => not contents.contains("<script"))
  expect page_at(files, "index.html").contains("&lt;script&gt;Town")
}

test "the amounts on a receipt add up, and it names just the districts that cover it" (
  entries: List<BudgetEntry>,
  districts: List<TaxingDistrict>,
  value: Amount,
  area: AreaNumber,
  threshold: Threshold,
) {
  region = region_with_home(entries, districts, value)
  page = page_at(site_of(region, threshold), "receipts/area-{area}/home/index.html")

  var owed = Usd(0)
  for at, district in districts {
    is_charged =
      district.areas.has(area) and region.taxes.any(traced => traced.tax.name == "Tax {at}")
    expect page.contains("District {at}:") == is_charged
    if is_charged { owed += district.flat + money.tax_on(value, district.mills) }
  }

  for caption in ["What it buys", "Who charges it"] {
    var amounts = amounts_in(page, caption)
    expect amounts.pop() == owed and amounts.sum() == owed
  }
}

test "each line links to a page whose amounts add up to it" (
  entries: List<BudgetEntry>,
  districts: List<TaxingDistrict>,
  value: Amount,
  threshold: Threshold,
) {
  files = site_of(region_with_home(entries, districts, value), threshold)
  folder = "receipts/area-0/home"
  page = page_at(files, "{folder}/index.html")
  amounts = amounts_in(page, "What it buys")
  links = between(page, "{folder}/line-", ".html")
  expect links.size == amounts.size - 1
  for at, link in links {
    explanation = page_at(files, "{folder}/line-{link}.html")
    expect amount_cells(between(explanation, "<tbody>", "</tbody>").join("")).sum() == amounts[at]
  }
}

test "the front page has each area's own districts and bills, and links to its receipts" (
  seed: u32,
) {
  county = counties.generate(seed)
  files = site_of(county.files().load())
  sections = between(page_at(files, "index.html"), "<section>", "</section>")
  expect sections.size == area_count
  for area, section in sections {
    districts = numbers(district_count).filter(n => county.is_covered(area, n))
    var expected =
      "Area {area} About area {area} Taxed by: " + districts.map(n => "District {n}").join(" · ")
    for home, value in county.homes {
      total = dollars(bill_in(county, area, value))
      expected.add(" Home {home} Assessed at {short_dollars(value)} {total} a year")
    }

    expect words_in(section) == expected
    for home, choice in between(section, "<li>", "</li>") {
      expect heading_of(page_behind(files, choice)) == "Home {home} in Area {area}"
    }
  }
}

test "a charge's working has the value that's left after the exemption" {
  taxes = """
    district,tax,mills,exemption,flat,fund,earmark
    County,Levy,3.85,25000,,General,
    County,Both,1,50000.50,12,General,
    City,Exempt,2,300000,,General,
    City,Fee,,,85,General,
    """
  files = site_of(small_county().with_text(:taxes, taxes).load())
  expect rows_in(page_at(files, "receipts/town/house/index.html"), "Who charges it") == [
    "County: Levy 3.85 mills on $175,000, after an exemption of $25,000 $673.75",
    "County: Both 1 mill on $149,999.50, after an exemption of $50,000.50, plus $12 for each home "
      + "$162.00",
    "City: Exempt 2 mills on $0, after an exemption of $300,000 $0.00",
    "City: Fee $85 for each home $85.00",
    "Total $920.75",
  ]
}

// Does what a resident would with a working such as "2 mills on $5,000, plus $3 for each home".
fn repeat_working(words: [Str]) -> Usd {
  var charge = Usd(0)
  for at, word in words {
    if word == "for" { charge += parse_dollars(words[at - 1]) }
    if word == "on" {
      mills = money.parse_mills(words[at - 2]) else panic("a rate comes first")
      charge += money.tax_on(Amount(parse_dollars(words[at + 1])), mills)
    }
  }

  charge
}

test "a receipt has just its area's taxes, and repeating each working gives that tax's charge" (
  seed: u32,
) {
  county = counties.generate(seed)
  files = site_of(county.files().load())
  for area in 0..area_count {
    for home, value in county.homes {
      page = page_at(files, "receipts/area-{area}/home-{home}/index.html")
      (taxes, total) = (taxes_in(county, area), dollars(bill_in(county, area, value)))
      expect words_in(page).contains("assessed at {short_dollars(value)} pays {total} a year")

      var rows = rows_in(page, "Who charges it")
      expect rows.pop() == "Total {total}" and rows.size == taxes.size
      for at, tax in taxes {
        charge = charge_of(county.taxes[tax], value)
        expect rows[at].starts_with("{tax_name(tax)} ") and rows[at].ends_with(" {dollars(charge)}")
        expect repeat_working(rows[at].words().list()) == charge
      }
    }
  }
}

// A row of a line's page: what one tax pays for one service.
data Paid { tax: Int, service: Int, amount: Usd }

// Reads a line's page, and checks its totals and its percentages on the way.
fn payments_on(page: Str, county: County, value: Usd) -> List<Paid> {
  headings = between(page, "<h2>", "</h2>")
  services = if headings.is_empty() { List.filled(1, heading_of(page)) } else { headings }
  tables = between(page, "<table>", "</table>")
  expect tables.size == services.size

  var found = List<Paid>()
  for at, table_html in tables {
    service = number_after(services[at], "Service")
    var amounts = amount_cells(table_html)
    total = amounts.pop()
    expect total == amounts.sum()
    for position, amount in amounts {
      row = words_in(between(table_html, "<tr>", "</tr>")[position])
      tax = number_after(row, "Tax")
      charge = charge_of(county.taxes[tax], value)
      expect row.starts_with("{tax_name(tax)} {percent(amount, charge)} of the {dollars(charge)} ")
      found.push(Paid { tax, service, amount })
    }
  }

  found
}

test "a receipt's lines and their pages spend each tax once, and only on what it's for" (
  seed: u32,
  area: CountyArea,
  home: CountyHome,
  threshold: Threshold,
) {
  county = counties.generate(seed)
  files = site_of(county.files().load(), threshold)
  value = county.homes[home]
  total = bill_in(county, area, value)
  receipt = page_at(files, "receipts/area-{area}/home-{home}/index.html")

  var shown = List<Paid>()
  for row in between(between(receipt, "<tbody>", "</tbody>")[0], "<tr>", "</tr>") {
    page = page_behind(files, row)
    paid = payments_on(page, county, value)
    amount = paid.sum(each => each.amount)
    expect words_in(row).starts_with(heading_of(page))
    expect words_in(row).ends_with(" {dollars(amount)} {percent(amount, total)}")
    expect words_in(page).contains(
      "This line is {dollars(amount)} , or {percent(amount, total)} of the {dollars(total)} bill "
        + "for Home {home} in Area {area}"
    )
    shown.append(paid)
  }

  expect shown.all(paid => county.taxes[paid.tax].may_pay_for(paid.service))
  for tax, levy in county.taxes {
    owed = if county.is_covered(area, district_of(tax)) { charge_of(levy, value) } else { 0 }
    expect shown.filter(paid => paid.tax == tax).sum(paid => paid.amount) == owed
  }

  region = county.files().load()
  expect shown.map(paid => (paid.tax, paid.service, paid.amount)).sorted()
    == bill.bill_for(region, AreaId.at(region.areas, area), value).payments
      .map(payment => (Int(payment.tax), Int(payment.service), payment.amount))
      .sorted()
}

test "each tax's page has its own rate, fund, earmark, services and areas" (seed: u32) {
  county = counties.generate(seed)
  files = site_of(county.files().load())
  region = county.files().load()
  for tax, levy in county.taxes {
    page = page_at(files, "taxes/district-{district_of(tax)}-tax-{tax}.html")
    words = words_in(page)
    expect words.contains("It's paid into Fund {levy.fund} .")
    expect between(words, "earmarked for: ", ".").join("") == levy.purposes().join("; ")
    expect words.contains("also pays for other things")
      == numbers(service_count).any(service => not levy.may_pay_for(service))

    rate = between(page, `<p class="lead">`, "</p>")[0]
    expect rate.contains("{money.mills_text(levy.mills)} on") == (levy.mills > 0)
    expect rate.contains("above {short_dollars(levy.exemption)}")
      == (levy.mills > 0 and levy.exemption > 0)
    expect rate.contains("plus {short_dollars(levy.flat)} for")
      == (levy.mills > 0 and levy.flat > 0)
    expect (rate == "Each home pays {short_dollars(levy.flat)}.") == (levy.mills == 0)

    areas = numbers(area_count).filter(area => county.is_covered(area, district_of(tax)))
    expect between(page, "It covers: ", "</p>")[0]
        .split_text(" · ")
        .map(name => Text(name))
        .sorted()
      == areas.map(area => "Area {area}")

    traced = region.taxes[tax]
    var expected: List<Text> = ["Total $100.00"]
    for at, part in traced.divide(100) {
      var share = percent(part, 100)
      if part == 0 { share = "<0.1%" }
      if part == 100 and traced.shares.size > 1 { share = ">99.9%" }
      expected.push("Service {Int(traced.shares[at].service)} {dollars(part)} {share}")
    }

    expect rows_in(page, "Where each $100 ends up").sorted() == expected.sorted()
  }
}

test "a tax's page shows a share as all or nothing only if the files make it so" (seed: u32) {
  county = counties.generate(seed)
  files = site_of(county.files().load())
  for tax, levy in county.taxes {
    page = page_at(files, "taxes/district-{district_of(tax)}-tax-{tax}.html")
    paid_for = numbers(service_count).count(service => levy.may_pay_for(service))
    shares = between(page, "<small>", "</small>")
    expect shares.size == paid_for
    expect not shares.has("0%") and shares.has("100%") == (paid_for == 1)
  }
}

// Whether a page's table has just these rows and their total. With no rows, there's no table.
fn has_table(page: Str, caption: Str, entries: [(Text, Usd)]) -> Bool {
  var expected = entries.map(((name, amount)) => "{name} {dollars(amount)}")
  if not entries.is_empty() {
    expected.push("Total {dollars(entries.sum(entry => entry.1))}")
  }

  rows_in(page, caption).sorted() == expected.sorted()
}

test "the funds' pages and the budgets' total count a transfer as a transfer, and not as spending" (
  seed: u32,
) {
  county = counties.generate(seed)
  files = site_of(county.files().load())
  var all_spent = Usd(0), all_passed = Usd(0)
  for fund, amounts in county.spending {
    page = page_at(files, "funds/fund-{fund}.html")
    spent = numbers(service_count).map(service => ("Service {service}", amounts[service]))
    passed = numbers(fund_count).filter_map(to => ("Fund {to}", try county.passed(fund, to)))
    got = numbers(fund_count).filter_map(from => ("Fund {from}", try county.passed(from, fund)))
    expect has_table(page, "What it spends", spent)
    expect has_table(page, "What it passes to other funds", passed)
    expect has_table(page, "What it gets from other funds", got)
    expect between(page, "<li>", "</li>").map(item => words_in(item))
      == numbers(tax_count).filter(tax => county.taxes[tax].fund == fund).map(tax_name)

    all_spent += spent.sum(entry => entry.1)
    all_passed += passed.sum(entry => entry.1)
  }

  expect words_in(page_at(files, "how-it-works.html")).contains(
    "spend {short_dollars(all_spent)}. They also pass {short_dollars(all_passed)} between"
  )
}

type GrantAmount = Usd where 0 <= it <= 10
data Grant { fund: fixtures.FundNumber, amount: GrantAmount, services: [fixtures.ServiceNumber; 3] }
type Grants = List<Grant> where it.size <= 8

// Every fund of a generated county spends at least $100 on each service, so it has room for these.
test "the pages count each grant once, only toward its purposes, and change no bill" (
  seed: u32,
  grants: Grants,
) {
  // A bill that's large enough has a line for nearly every service.
  var county = counties.generate(seed)
  county.homes = [1_000_000_000_000]
  county.taxes[0] = Levy { fund: 0, mills: 1000, exemption: 0, flat: 0, earmark: [] }
  revenues = List.filled_by(grants.size, n => {
    earmark = grants[n].services.map(service => "Service {service}").join(";")
    "Grant {n},Fund {grants[n].fund},{grants[n].amount},{earmark}"
  })

  files = site_of(county.files().plus_rows(:revenues, revenues.join("\n")).load(), 0)
  expect page_at(files, "index.html") == page_at(site_of(county.files().load()), "index.html")

  var all_tied = Usd(0)
  for service in 0..service_count {
    page = page_at(files, "receipts/area-0/home-0/line-service-{service}.html")
    expect page.contains(
      "budget is {short_dollars(county.spending.sum(fund => fund[service]))} a year"
    )

    var by_source = Usd(0)
    for row in rows_in(page, "Tied money in its budget").filter(row => row.starts_with("Grant")) {
      expect grants[number_after(row, "Grant")].services.has(service)
      by_source += parse_dollars(row.cut_last(' ').1 else panic("a row ends with its amount"))
    }

    by_fund = numbers(fund_count)
      .flat_map(fund => rows_in(page_at(files, "funds/fund-{fund}.html"), "What it spends"))
      .filter(row => row.starts_with("Service {service} ") and row.contains(" tied"))
      .sum(row => parse_dollars(row.words().list()[2]))
    expect by_fund == by_source
    all_tied += by_source
  }

  expect all_tied == grants.sum(grant => Usd(grant.amount))
}

// Every fund of a generated county has room for these too.
test "an area's pages name no district that doesn't cover it, and still count all tied money" (
  seed: u32,
  raises: [GrantAmount; tax_count],
  threshold: Threshold,
) {
  county = counties.generate(seed)
  region = county.files().plus_column(:taxes, "raises", raises.map(amount => "{amount}")).load()
  files = site_of(region, threshold)
  for path, page in files {
    if not path.starts_with("receipts/") { continue }
    area = number_after(heading_of(page_at(files, "{path.cut_last('/').0}/index.html")), "Area")
    for district in 0..district_count {
      if not county.is_covered(area, district) { expect not page.contains("District {district}") }
    }

    if path.ends_with("index.html") { continue }
    headings = between(page, "<h2>", "</h2>")
    services = if headings.is_empty() { List.filled(1, heading_of(page)) } else { headings }
    expect rows_in(page, "Tied money in its budget") == services.flat_map(
      name => tied_rows(county, area, region.costs[number_after(name, "Service")])
    )
  }
}

// Returns what an area's residents should read of a service's tied money, if it's all from taxes.
fn tied_rows(county: County, area: Int, cost: Cost) -> List<Text> {
  var rows = List<Text>(), elsewhere = Usd(0)
  for entry in cost.by_source.entry_list().sorted_by(entry => -entry.value) {
    :tax(id) = entry.key else panic("there are no revenues")
    if county.is_covered(area, district_of(Int(id))) {
      rows.push("{tax_name(Int(id))} {dollars(entry.value)}")
    } else {
      elsewhere += entry.value
    }
  }

  if elsewhere > 0 {
    rows.push("Taxes not charged in Area {area} {dollars(elsewhere)}")
  }

  if cost.tied > 0 { rows.push("Total {dollars(cost.tied)}") }
  rows
}
