import ../counties { area_count, district_of, numbers }
import ../data_files { small_county }
import ../fixtures { service_count }
import ../money { dollars }
import ./reading { amounts_in, between, page_at, rows_in, site_of, words_in }

test "a tax's page says who pays it, and where each $100 goes" {
  files = site_of(small_county().load())
  levy = page_at(files, "taxes/county-levy.html")
  expect amounts_in(levy, "Where each $100 ends up") == [60, 20, 20, 100]
  expect levy.contains("Town · Farms") and not levy.contains("earmarked")

  guard = page_at(files, "taxes/city-guard.html")
  expect amounts_in(guard, "Where each $100 ends up") == [75, 25, 100]
  expect guard.contains("earmarked for: Safety") and not guard.contains("Farms")
  expect guard.contains("also pays for other things")
}

test "a tax's page doesn't give 0% to a service that the tax pays for" {
  spending = "General,Police,30000000\nGeneral,Fire,1000\nLibrary,Books,50"
  files = site_of(small_county().with_rows(:spending, spending).load())
  expect amounts_in(page_at(files, "receipts/town/house/line-fire.html"), "Taxes that pay for it")
    == [0.03, 0.01, 0.04]
  expect rows_in(page_at(files, "taxes/city-guard.html"), "Where each $100 ends up")
    == ["Police $100.00 >99.9%", "Fire $0.00 <0.1%", "Total $100.00"]
}

test "each tax's page has its own rate, fund, earmark, services and areas" (seed: u32) {
  county = counties.generate(seed)
  files = site_of(county.files().load())
  region = county.files().load()
  for tax, levy in county.taxes {
    page = page_at(files, "taxes/district-{district_of(tax)}-tax-{tax}.html")
    words = words_in(page)
    expect words.contains("It's paid into Fund {levy.fund} .")
    expect between(words, "earmarked for: ", ".").join("") == levy.purposes().join("; ")
    expect words.contains("also pays for other things")
      == numbers(service_count).any(service => not levy.may_pay_for(service))

    rate = between(page, `<p class="lead">`, "</p>")[0]
    expect rate.contains("{money.mills_text(levy.mills)} on") == (levy.mills > 0)
    expect rate.contains("above {short_dollars(levy.exemption)}")
      == (levy.mills > 0 and levy.exemption > 0)
    expect rate.contains("plus {short_dollars(levy.flat)} for")
      == (levy.mills > 0 and levy.flat > 0)
    expect (rate == "Each home pays {short_dollars(levy.flat)}.") == (levy.mills == 0)

    areas = numbers(area_count).filter(area => county.is_covered(area, district_of(tax)))
    expect between(page, "It covers: ", "</p>")[0]
        .split_text(" · ")
        .map(name => Text(name))
        .sorted()
      == areas.map(area => "Area {area}")

    traced = region.taxes[tax]
    var expected: List<Text> = ["Total $100.00"]
    for part in traced.divide(100) {
      var share = percent(part.amount, 100)
      if part.amount == 0 { share = "<0.1%" }
      if part.amount == 100 and traced.shares.size > 1 { share = ">99.9%" }
      expected.push("Service {Int(part.service)} {dollars(part.amount)} {share}")
    }

    expect rows_in(page, "Where each $100 ends up").sorted() == expected.sorted()
  }
}

test "a tax's page shows a share as all or nothing only if the files make it so" (seed: u32) {
  county = counties.generate(seed)
  files = site_of(county.files().load())
  for tax, levy in county.taxes {
    page = page_at(files, "taxes/district-{district_of(tax)}-tax-{tax}.html")
    paid_for = numbers(service_count).count(service => levy.may_pay_for(service))
    shares = between(page, "<small>", "</small>")
    expect shares.size == paid_for
    expect not shares.has("0%") and shares.has("100%") == (paid_for == 1)
  }
}
