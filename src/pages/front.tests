import ../counties { area_count, bill_in, district_count, numbers }
import ./reading { between, heading_of, page_at, page_behind, site_of, words_in }

test "the front page has each area's own districts and bills, and links to its receipts" (
  seed: u32,
) {
  county = counties.generate(seed)
  files = site_of(county.files().load())
  sections = between(page_at(files, "index.html"), "<section>", "</section>")
  expect sections.size == area_count
  for area, section in sections {
    districts = numbers(district_count).filter(n => county.is_covered(area, n))
    var expected =
      "Area {area} About area {area} Taxed by: " + districts.map(n => "District {n}").join(" · ")
    for home, value in county.homes {
      total = dollars(bill_in(county, area, value))
      expected.add(" Home {home} Assessed at {short_dollars(value)} {total} a year")
    }

    expect words_in(section) == expected
    for home, choice in between(section, "<li>", "</li>") {
      expect heading_of(page_behind(files, choice)) == "Home {home} in Area {area}"
    }
  }
}
