import ./costs { Cost }
import ./counties {
  County, Levy, area_count, district_count, district_of, numbers, tax_count, tax_name,
}
import ./data_files { DataFiles, small_county, tied_county }
import ./fixtures { fund_count, service_count }
import ./money { Usd, dollars, percent, short_dollars }
import ./pages/reading {
  amounts_in, between, heading_of, number_after, page_at, parse_dollars, rows_in, site_of, words_in,
}

test "a tax's page says who pays it, and where each $100 goes" {
  files = site_of(small_county().load())
  levy = page_at(files, "taxes/county-levy.html")
  expect amounts_in(levy, "Where each $100 ends up") == [60, 20, 20, 100]
  expect levy.contains("Town · Farms") and not levy.contains("earmarked")

  guard = page_at(files, "taxes/city-guard.html")
  expect amounts_in(guard, "Where each $100 ends up") == [75, 25, 100]
  expect guard.contains("earmarked for: Safety") and not guard.contains("Farms")
  expect guard.contains("also pays for other things")
}

test "a tax's page doesn't give 0% to a service that the tax pays for" {
  spending = "General,Police,30000000\nGeneral,Fire,1000\nLibrary,Books,50"
  files = site_of(small_county().with_rows(:spending, spending).load())
  expect amounts_in(page_at(files, "receipts/town/house/line-fire.html"), "Taxes that pay for it")
    == [0.03, 0.01, 0.04]
  expect rows_in(page_at(files, "taxes/city-guard.html"), "Where each $100 ends up")
    == ["Police $100.00 >99.9%", "Fire $0.00 <0.1%", "Total $100.00"]
}

test "a fund's page keeps what it spends apart from what it passes on" {
  files = site_of(small_county().load())
  general = page_at(files, "funds/general.html")
  expect amounts_in(general, "What it spends") == [60, 20, 80]
  expect amounts_in(general, "What it passes to other funds") == [20, 20]
  expect general.contains("County: Levy")

  library = page_at(files, "funds/library.html")
  expect amounts_in(library, "What it gets from other funds") == [20, 20]
  expect not library.contains("What it passes")
}

test "a fund's page lists its revenues, and what its taxes raise" {
  files = site_of(tied_county().load())
  general = page_at(files, "funds/general.html")
  expect rows_in(general, "Its other revenues") == [
    "State <grant> For new <books>. It's earmarked for: Books. $15.00",
    "Rents $3.00",
    "Total $18.00",
  ]
  expect between(general, "<li>", "</li>").map(item => words_in(item))
    == ["County: Levy It raises $30 a year.", "City: Guard It raises $40.02 a year."]
  expect amounts_in(page_at(files, "funds/library.html"), "Its other revenues") == [5, 5]
  expect not page_at(site_of(small_county().load()), "funds/general.html")
    .contains("other revenues")
}

test "a fund's page shows how much of each spending and transfer is tied" {
  files = site_of(tied_county().load())
  (general, library) = (page_at(files, "funds/general.html"), page_at(files, "funds/library.html"))
  expect rows_in(general, "What it spends") == [
    "Police $30.02 tied, $29.98 left $60.00",
    "Fire $10.00 tied, $10.00 left $20.00",
    "Total $80.00",
  ]
  expect rows_in(general, "What it passes to other funds")[0]
    == "Library $15.00 tied, $5.00 left $20.00"
  expect rows_in(library, "What it gets from other funds")[0]
    == "General $15.00 tied, $5.00 left $20.00"
  expect rows_in(library, "What it spends")[0] == "Books $20.00 tied, $30.00 left $50.00"
}

test "how it works explains tied money, and says how much there is" {
  words = words_in(page_at(site_of(tied_county().load()), "how-it-works.html"))
  expect words.contains("Tied money comes off first")
    and words.contains("have $60.02 of tied money")
}

test "the total of the budgets leaves out transfers" {
  page = page_at(site_of(small_county().load()), "how-it-works.html")
  expect page.contains("spend $130. They also pass $20")
}

test "names are shown as text, whatever is in them" {
  county = DataFiles(file => {
    var text = small_county().text_of(file)
    for name in ["Town", "House", "Police", "General", "City", "Levy"] {
      text = text.replace(name, "<script>{name}")
    }

    text
  })

  files = site_of(county.load())
  expect files.all((_, contents) => not contents.contains("<script"))
  expect page_at(files, "index.html").contains("&lt;script&gt;Town")
}

test "each tax's page has its own rate, fund, earmark, services and areas" (seed: u32) {
  county = counties.generate(seed)
  files = site_of(county.files().load())
  region = county.files().load()
  for tax, levy in county.taxes {
    page = page_at(files, "taxes/district-{district_of(tax)}-tax-{tax}.html")
    words = words_in(page)
    expect words.contains("It's paid into Fund {levy.fund} .")
    expect between(words, "earmarked for: ", ".").join("") == levy.purposes().join("; ")
    expect words.contains("also pays for other things")
      == numbers(service_count).any(service => not levy.may_pay_for(service))

    rate = between(page, `<p class="lead">`, "</p>")[0]
    expect rate.contains("{money.mills_text(levy.mills)} on") == (levy.mills > 0)
    expect rate.contains("above {short_dollars(levy.exemption)}")
      == (levy.mills > 0 and levy.exemption > 0)
    expect rate.contains("plus {short_dollars(levy.flat)} for")
      == (levy.mills > 0 and levy.flat > 0)
    expect (rate == "Each home pays {short_dollars(levy.flat)}.") == (levy.mills == 0)

    areas = numbers(area_count).filter(area => county.is_covered(area, district_of(tax)))
    expect between(page, "It covers: ", "</p>")[0]
        .split_text(" · ")
        .map(name => Text(name))
        .sorted()
      == areas.map(area => "Area {area}")

    traced = region.taxes[tax]
    var expected: List<Text> = ["Total $100.00"]
    for at, part in traced.divide(100) {
      var share = percent(part, 100)
      if part == 0 { share = "<0.1%" }
      if part == 100 and traced.shares.size > 1 { share = ">99.9%" }
      expected.push("Service {Int(traced.shares[at].service)} {dollars(part)} {share}")
    }

    expect rows_in(page, "Where each $100 ends up").sorted() == expected.sorted()
  }
}

test "a tax's page shows a share as all or nothing only if the files make it so" (seed: u32) {
  county = counties.generate(seed)
  files = site_of(county.files().load())
  for tax, levy in county.taxes {
    page = page_at(files, "taxes/district-{district_of(tax)}-tax-{tax}.html")
    paid_for = numbers(service_count).count(service => levy.may_pay_for(service))
    shares = between(page, "<small>", "</small>")
    expect shares.size == paid_for
    expect not shares.has("0%") and shares.has("100%") == (paid_for == 1)
  }
}

// Whether a page's table has just these rows and their total. With no rows, there's no table.
fn has_table(page: Str, caption: Str, entries: [(Text, Usd)]) -> Bool {
  var expected = entries.map(((name, amount)) => "{name} {dollars(amount)}")
  if not entries.is_empty() {
    expected.push("Total {dollars(entries.sum(entry => entry.1))}")
  }

  rows_in(page, caption).sorted() == expected.sorted()
}

test "the funds' pages and the budgets' total count a transfer as a transfer, and not as spending" (
  seed: u32,
) {
  county = counties.generate(seed)
  files = site_of(county.files().load())
  var all_spent = Usd(0), all_passed = Usd(0)
  for fund, amounts in county.spending {
    page = page_at(files, "funds/fund-{fund}.html")
    spent = numbers(service_count).map(service => ("Service {service}", amounts[service]))
    passed = numbers(fund_count).filter_map(to => ("Fund {to}", try county.passed(fund, to)))
    got = numbers(fund_count).filter_map(from => ("Fund {from}", try county.passed(from, fund)))
    expect has_table(page, "What it spends", spent)
    expect has_table(page, "What it passes to other funds", passed)
    expect has_table(page, "What it gets from other funds", got)
    expect between(page, "<li>", "</li>").map(item => words_in(item))
      == numbers(tax_count).filter(tax => county.taxes[tax].fund == fund).map(tax_name)

    all_spent += spent.sum(entry => entry.1)
    all_passed += passed.sum(entry => entry.1)
  }

  expect words_in(page_at(files, "how-it-works.html")).contains(
    "spend {short_dollars(all_spent)}. They also pass {short_dollars(all_passed)} between"
  )
}

type GrantAmount = Usd where 0 <= it <= 10
data Grant { fund: fixtures.FundNumber, amount: GrantAmount, services: [fixtures.ServiceNumber; 3] }
type Grants = List<Grant> where it.size <= 8

// Every fund of a generated county spends at least $100 on each service, so it has room for these.
test "the pages count each grant once, only toward its purposes, and change no bill" (
  seed: u32,
  grants: Grants,
) {
  // A bill that's large enough has a line for nearly every service.
  var county = counties.generate(seed)
  county.homes = [1_000_000_000_000]
  county.taxes[0] = Levy { fund: 0, mills: 1000, exemption: 0, flat: 0, earmark: [] }
  revenues = List.filled_by(grants.size, n => {
    earmark = grants[n].services.map(service => "Service {service}").join(";")
    "Grant {n},Fund {grants[n].fund},{grants[n].amount},{earmark}"
  })

  files = site_of(county.files().plus_rows(:revenues, revenues.join("\n")).load(), 0)
  expect page_at(files, "index.html") == page_at(site_of(county.files().load()), "index.html")

  var all_tied = Usd(0)
  for service in 0..service_count {
    page = page_at(files, "receipts/area-0/home-0/line-service-{service}.html")
    expect page.contains(
      "budget is {short_dollars(county.spending.sum(fund => fund[service]))} a year"
    )

    var by_source = Usd(0)
    for row in rows_in(page, "Tied money in its budget").filter(row => row.starts_with("Grant")) {
      expect grants[number_after(row, "Grant")].services.has(service)
      by_source += parse_dollars(row.cut_last(' ').1 else panic("a row ends with its amount"))
    }

    by_fund = numbers(fund_count)
      .flat_map(fund => rows_in(page_at(files, "funds/fund-{fund}.html"), "What it spends"))
      .filter(row => row.starts_with("Service {service} ") and row.contains(" tied"))
      .sum(row => parse_dollars(row.words().list()[2]))
    expect by_fund == by_source
    all_tied += by_source
  }

  expect all_tied == grants.sum(grant => Usd(grant.amount))
}

// Every fund of a generated county has room for these too.
test "an area's pages name no district that doesn't cover it, and still count all tied money" (
  seed: u32,
  raises: [GrantAmount; tax_count],
  threshold: Threshold,
) {
  county = counties.generate(seed)
  region = county.files().plus_column(:taxes, "raises", raises.map(amount => "{amount}")).load()
  files = site_of(region, threshold)
  for path, page in files {
    if not path.starts_with("receipts/") { continue }
    area = number_after(heading_of(page_at(files, "{path.cut_last('/').0}/index.html")), "Area")
    for district in 0..district_count {
      if not county.is_covered(area, district) { expect not page.contains("District {district}") }
    }

    if path.ends_with("index.html") { continue }
    headings = between(page, "<h2>", "</h2>")
    services = if headings.is_empty() { List.filled(1, heading_of(page)) } else { headings }
    expect rows_in(page, "Tied money in its budget") == services.flat_map(
      name => tied_rows(county, area, region.costs[number_after(name, "Service")])
    )
  }
}

// Returns what an area's residents should read of a service's tied money, if it's all from taxes.
fn tied_rows(county: County, area: Int, cost: Cost) -> List<Text> {
  var rows = List<Text>(), elsewhere = Usd(0)
  for entry in cost.by_source.entry_list().sorted_by(entry => -entry.value) {
    :tax(id) = entry.key else panic("there are no revenues")
    if county.is_covered(area, district_of(Int(id))) {
      rows.push("{tax_name(Int(id))} {dollars(entry.value)}")
    } else {
      elsewhere += entry.value
    }
  }

  if elsewhere > 0 {
    rows.push("Taxes not charged in Area {area} {dollars(elsewhere)}")
  }

  if cost.tied > 0 { rows.push("Total {dollars(cost.tied)}") }
  rows
}
