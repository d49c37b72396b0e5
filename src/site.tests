import ./counties { County, area_count, district_count, district_of, numbers, tax_count }
import ./fixtures { AreaNumber, Levy, Row, region_of, small_county }
import ./loading
import ./money { Amount, Usd, dollars, short_dollars }
import ./region { Home }

fn files_of(region: Region, threshold: Threshold = 1) -> Map<Text, Text> {
  var files = Map<Text, Text>()
  generate(region, "Receipts", threshold, (path, contents) => {
    expect not files.has(path)
    files[path] = contents
  })

  files
}

fn county_files(threshold: Threshold = 1) -> Map<Text, Text> {
  files_of(loading.load(file => small_county(file)), threshold)
}

fn page_at(files: Map<Text, Text>, path: Str) -> Text { files.get(path) else panic("no {path}") }

// Returns each piece of a text that's between these two marks.
fn between(text: Str, opening: Str, closing: Str) -> List<Text> {
  text.split_text(opening).list()[1..].map(piece => Text(piece.cut_text(closing).0))
}

// Returns the amounts in a page's table as a reader sees them. The last is the total.
fn amounts_in(page: Str, caption: Str) -> List<Usd> {
  dollars_in(between(page, "<caption>{caption}</caption>", "</table>")[0])
}

fn dollars_in(rows: Str) -> List<Usd> {
  between(rows, "<td>$", "<").map(cell => Usd.read(cell.replace(",", "")) else panic("{cell}"))
}

test "a receipt shows what the bill buys, and who charges it" {
  page = page_at(county_files(), "receipts/town/house/index.html")
  expect page.contains("<h1>House in Town</h1>")
  expect amounts_in(page, "What it buys") == [900, 300, 200, 1400]
  expect amounts_in(page, "Who charges it") == [1000, 400, 1400]
  expect page.contains("5 mills on $200,000")
}

test "a folded line names what's in it" {
  page = page_at(county_files(threshold: 25), "receipts/town/house/index.html")
  expect amounts_in(page, "What it buys") == [900, 500, 1400]
  expect page.contains("Everything else") and page.contains("Fire, Books")
}

fn without_tags(html: Str) -> Text { between(html, ">", "<").join("") }

test "a line's page shows each tax that pays for it, and the route that the money takes" {
  files = county_files()
  police = page_at(files, "receipts/town/house/line-police.html")
  expect amounts_in(police, "Taxes that pay for it") == [600, 300, 900]
  expect police.contains("75.0% of the $400.00") and police.contains("earmarked for: Safety")

  books = page_at(files, "receipts/town/house/line-books.html")
  expect without_tags(books).contains("General → Library → Books")
  expect not page_at(files, "receipts/farms/house/line-police.html").contains("City")
}

test "a folded line's page has each service in it" {
  page = page_at(county_files(threshold: 25), "receipts/town/house/line-everything-else.html")
  expect between(page, "<h2>", "</h2>") == ["Fire", "Books"]
  expect page.contains("less than 25% of the bill")
  expect not page_at(county_files(), "receipts/town/house/line-fire.html").contains("<h2>")
}

test "a tax's page says who pays it, and where each $100 goes" {
  files = county_files()
  levy = page_at(files, "taxes/county-levy.html")
  expect amounts_in(levy, "Where each $100 ends up") == [60, 20, 20, 100]
  expect levy.contains("Town · Farms") and not levy.contains("earmarked")

  guard = page_at(files, "taxes/city-guard.html")
  expect amounts_in(guard, "Where each $100 ends up") == [75, 25, 100]
  expect guard.contains("earmarked for: Safety") and not guard.contains("Farms")
  expect guard.contains("also pays for other things")
}

test "a fund's page keeps what it spends apart from what it passes on" {
  files = county_files()
  general = page_at(files, "funds/general.html")
  expect amounts_in(general, "What it spends") == [60, 20, 80]
  expect amounts_in(general, "What it passes to other funds") == [20, 20]
  expect general.contains("County: Levy")

  library = page_at(files, "funds/library.html")
  expect amounts_in(library, "What it gets from other funds") == [20, 20]
  expect not library.contains("What it passes")
}

test "the total of the budgets leaves out transfers" {
  page = page_at(county_files(), "how-it-works.html")
  expect page.contains("spend $130. They also pass $20")
}

test "names are shown as text, whatever is in them" {
  files = files_of(loading.load(file => {
    var text = Text(small_county(file))
    for name in ["Town", "House", "Police", "General", "City", "Levy"] {
      text = text.replace(name, "<script>{name}")
    }

    text
  }))

  expect files.all((_, contents) => not contents.contains("<script"))
  expect page_at(files, "index.html").contains("&lt;script&gt;Town")
}

fn generated_region(rows: [Row], levies: [Levy], value: Amount) -> Region {
  Region { ..region_of(rows, levies), homes: [Home { name: "Home", value }] }
}

test "the amounts on a receipt add up, and it names just the districts that cover it" (
  rows: List<Row>,
  levies: List<Levy>,
  value: Amount,
  area: AreaNumber,
  threshold: Threshold,
) {
  region = generated_region(rows, levies, value)
  page = page_at(files_of(region, threshold), "receipts/area-{area}/home/index.html")

  var owed = Usd(0)
  for at, levy in levies {
    is_charged = levy.areas.has(area) and region.taxes.any(traced => traced.tax.name == "Tax {at}")
    expect page.contains("District {at}:") == is_charged
    if is_charged { owed += levy.flat + money.tax_on(value, levy.mills) }
  }

  for caption in ["What it buys", "Who charges it"] {
    var amounts = amounts_in(page, caption)
    expect amounts.pop() == owed and amounts.sum() == owed
  }
}

test "each line links to a page whose amounts add up to it" (
  rows: List<Row>,
  levies: List<Levy>,
  value: Amount,
  threshold: Threshold,
) {
  files = files_of(generated_region(rows, levies, value), threshold)
  folder = "receipts/area-0/home"
  page = page_at(files, "{folder}/index.html")
  amounts = amounts_in(page, "What it buys")
  links = between(page, "{folder}/line-", ".html")
  expect links.size == amounts.size - 1
  for at, link in links {
    explanation = page_at(files, "{folder}/line-{link}.html")
    expect dollars_in(between(explanation, "<tbody>", "</tbody>").join("")).sum() == amounts[at]
  }
}

test "every link leads to a page of the site" (rows: List<Row>, levies: List<Levy>, value: Amount) {
  files = files_of(generated_region(rows, levies, value))
  for path, contents in files {
    for link in between(contents.replace("'", "\""), "href=\"", "\"") {
      var target = path.split('/').list()
      _ = target.pop()
      for step in link.split('/') {
        if step == ".." {
          expect target.pop() is not none
        } else if step != "." {
          target.push(step)
        }
      }

      expect files.has(target.join("/"))
    }
  }
}

// The tests from here on go from a generated county's files to what a resident reads.

fn site_of(county: County, threshold: Threshold = 1) -> Map<Text, Text> {
  files_of(loading.load(file => county.text_of(file)), threshold)
}

// Returns the words of some HTML, with one space between each two.
fn words_in(html: Str) -> Text {
  between(">{html}<", ">", "<").join(" ").words().list().join(" ")
}

// Returns the words of each row in a page's table. The last row is the total.
fn rows_in(page: Str, caption: Str) -> List<Text> {
  between(page, "<caption>{caption}</caption>", "</table>")
    .flat_map(rows => between(rows, "<tr>", "</tr>"))
    .map(row => words_in(row))
}

// Returns the heading of the page that the first link in some HTML leads to.
fn heading_behind(files: Map<Text, Text>, html: Str) -> Text {
  link = between(html.replace("'", "\""), "href=\"", "\"")[0]
  path = link.split('/').filter(step => step != "." and step != "..").join("/")
  between(page_at(files, path), "<h1>", "</h1>")[0]
}

fn tax_name(tax: Int) -> Text { "District {district_of(tax)}: Tax {tax}" }

// Works a charge out from README.md's words, without the program's arithmetic.
fn charge_of(levy: counties.Levy, value: Usd) -> Usd {
  billionths = i128(max(value.units - levy.exemption.units, 0)) * levy.mills.units
  levy.flat + Usd(0.01) * Int((billionths + 500_000_000) / 1_000_000_000)
}

// Returns the taxes that an area pays, a district at a time.
fn taxes_in(county: County, area: Int) -> List<Int> {
  numbers(tax_count).filter(tax => county.is_covered(area, district_of(tax))).sorted_by(district_of)
}

fn bill_in(county: County, area: Int, value: Usd) -> Usd {
  taxes_in(county, area).sum(tax => charge_of(county.taxes[tax], value))
}

test "the front page has each area's own districts and bills, and links to its receipts" (
  county: County,
) {
  files = site_of(county)
  sections = between(page_at(files, "index.html"), "<section>", "</section>")
  expect sections.size == area_count
  for area, section in sections {
    districts = numbers(district_count).filter(n => county.is_covered(area, n))
    var expected =
      "Area {area} About area {area} Taxed by: " + districts.map(n => "District {n}").join(" · ")
    for home, value in county.homes {
      total = dollars(bill_in(county, area, value))
      expected.add(" Home {home} Assessed at {short_dollars(value)} {total} a year")
    }

    expect words_in(section) == expected
    for home, choice in between(section, "<li>", "</li>") {
      expect heading_behind(files, choice) == "Home {home} in Area {area}"
    }
  }
}

test "a charge's working has the value that's left after the exemption" {
  taxes = """
    district,tax,mills,exemption,flat,fund,earmark
    County,Levy,3.85,25000,,General,
    County,Both,1,50000.50,12,General,
    City,Exempt,2,300000,,General,
    City,Fee,,,85,General,
    """
  files = files_of(loading.load(file => if file == :taxes { taxes } else { small_county(file) }))
  expect rows_in(page_at(files, "receipts/town/house/index.html"), "Who charges it") == [
    "County: Levy 3.85 mills on $175,000, after an exemption of $25,000 $673.75",
    "County: Both 1 mill on $149,999.50, after an exemption of $50,000.50, plus $12 for each home "
      + "$162.00",
    "City: Exempt 2 mills on $0, after an exemption of $300,000 $0.00",
    "City: Fee $85 for each home $85.00",
    "Total $920.75",
  ]
}

fn dollars_of(word: Str) -> Usd {
  Usd.read(word.trim_prefix("$").replace(",", "")) else panic("{word} isn't an amount")
}

// Does what a resident would with a working such as "2 mills on $5,000, plus $3 for each home".
fn repeat_working(words: [Str]) -> Usd {
  var charge = Usd(0)
  for at, word in words {
    if word == "for" { charge += dollars_of(words[at - 1]) }
    if word == "on" {
      mills = money.parse_mills(words[at - 2]) else panic("a rate comes first")
      charge += money.tax_on(Amount(dollars_of(words[at + 1])), mills)
    }
  }

  charge
}

test "a receipt has just its area's taxes, and repeating each working gives that tax's charge" (
  county: County,
) {
  files = site_of(county)
  for area in 0..area_count {
    for home, value in county.homes {
      page = page_at(files, "receipts/area-{area}/home-{home}/index.html")
      (taxes, total) = (taxes_in(county, area), dollars(bill_in(county, area, value)))
      expect words_in(page).contains("assessed at {short_dollars(value)} pays {total} a year")

      var rows = rows_in(page, "Who charges it")
      expect rows.pop() == "Total {total}" and rows.size == taxes.size
      for at, tax in taxes {
        charge = charge_of(county.taxes[tax], value)
        expect rows[at].starts_with("{tax_name(tax)} ") and rows[at].ends_with(" {dollars(charge)}")
        expect repeat_working(rows[at].words().list()) == charge
      }
    }
  }
}
