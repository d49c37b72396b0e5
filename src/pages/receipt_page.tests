import ../counties { County, area_count, bill_in, charge_of, tax_name, taxes_in }
import ../data_files { small_county }
import ../fixtures { AreaNumber, BudgetEntry, EntryAmount, TaxingDistrict, region_with_home }
import ../folding { Threshold }
import ../money { Usd }
import ./reading { amounts_in, between, page_at, parse_dollars, rows_in, site_of, words_in }

test "a receipt shows what the bill buys, and who charges it" {
  page = page_at(site_of(small_county().load()), "receipts/town/house/index.html")
  expect page.contains("<h1>House in Town</h1>")
  expect amounts_in(page, "What it buys") == [900, 300, 200, 1400]
  expect amounts_in(page, "Who charges it") == [1000, 400, 1400]
  expect page.contains("5 mills on $200,000")
}

test "a folded line names what's in it" {
  page = page_at(site_of(small_county().load(), threshold: 25), "receipts/town/house/index.html")
  expect amounts_in(page, "What it buys") == [900, 500, 1400]
  expect page.contains("Everything else") and page.contains("Fire, Books")
}

test "a long folded line names its largest services, and counts the rest" {
  entries: List<BudgetEntry> =
    [6, 5, 4, 3, 2, 1].map(n => BudgetEntry.spend(0, n - 1, EntryAmount(Usd(n))))
  region = region_with_home(entries, [TaxingDistrict { areas: [0], fund: 0, flat: 21 }], 0)
  expect page_at(site_of(region, 100), "receipts/area-0/home/index.html")
    .contains("Service 5, Service 4, Service 3, Service 2 and 2 more")
}

test "a line's bar is as long as its share of the bill, rounded up" {
  page = page_at(site_of(small_county().load()), "receipts/town/house/index.html")
  expect between(page, "width:", "%") == ["65", "22", "15"]
}

test "the amounts on a receipt add up, and it names just the districts that cover it" (
  entries: List<BudgetEntry>,
  districts: List<TaxingDistrict>,
  value: Amount,
  area: AreaNumber,
  threshold: Threshold,
) {
  region = region_with_home(entries, districts, value)
  page = page_at(site_of(region, threshold), "receipts/area-{area}/home/index.html")

  var owed = Usd(0)
  for at, district in districts {
    is_charged =
      district.areas.has(area) and region.taxes.any(traced => traced.tax.name == "Tax {at}")
    expect page.contains("District {at}:") == is_charged
    if is_charged { owed += district.flat + money.tax_on(value, district.mills) }
  }

  for caption in ["What it buys", "Who charges it"] {
    var amounts = amounts_in(page, caption)
    expect amounts.pop() == owed and amounts.sum() == owed
  }
}

test "a charge's working has the value that's left after the exemption" {
  taxes = """
    district,tax,mills,exemption,flat,fund,earmark
    County,Levy,3.85,25000,,General,
    County,Both,1,50000.50,12,General,
    City,Exempt,2,300000,,General,
    City,Fee,,,85,General,
    """
  files = site_of(small_county().with_text(:taxes, taxes).load())
  expect rows_in(page_at(files, "receipts/town/house/index.html"), "Who charges it") == [
    "County: Levy 3.85 mills on $175,000, after an exemption of $25,000 $673.75",
    "County: Both 1 mill on $149,999.50, after an exemption of $50,000.50, plus $12 for each home "
      + "$162.00",
    "City: Exempt 2 mills on $0, after an exemption of $300,000 $0.00",
    "City: Fee $85 for each home $85.00",
    "Total $920.75",
  ]
}

// Does what a resident would with a working such as "2 mills on $5,000, plus $3 for each home".
fn repeat_working(words: [Str]) -> Usd {
  var charge = Usd(0)
  for at, word in words {
    if word == "for" { charge += parse_dollars(words[at - 1]) }
    if word == "on" {
      mills = money.parse_mills(words[at - 2]) else panic("a rate comes first")
      charge += money.tax_on(Amount(parse_dollars(words[at + 1])), mills)
    }
  }

  charge
}

test "a receipt has just its area's taxes, and repeating each working gives that tax's charge" (
  seed: u32,
) {
  county = counties.generate(seed)
  files = site_of(county.files().load())
  for area in 0..area_count {
    for home, value in county.homes {
      page = page_at(files, "receipts/area-{area}/home-{home}/index.html")
      (taxes, total) = (taxes_in(county, area), dollars(bill_in(county, area, value)))
      expect words_in(page).contains("assessed at {short_dollars(value)} pays {total} a year")

      var rows = rows_in(page, "Who charges it")
      expect rows.pop() == "Total {total}" and rows.size == taxes.size
      for at, tax in taxes {
        charge = charge_of(county.taxes[tax], value)
        expect rows[at].starts_with("{tax_name(tax)} ") and rows[at].ends_with(" {dollars(charge)}")
        expect repeat_working(rows[at].words().list()) == charge
      }
    }
  }
}
