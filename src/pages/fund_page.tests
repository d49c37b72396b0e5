import ../counties { County, numbers, tax_count, tax_name }
import ../data_files { small_county, tied_county }
import ../fixtures { fund_count, service_count }
import ./reading { amounts_in, between, page_at, rows_in, site_of, words_in }

test "a fund's page keeps what it spends apart from what it passes on" {
  files = site_of(small_county().load())
  general = page_at(files, "funds/general.html")
  expect amounts_in(general, "What it spends") == [60, 20, 80]
  expect amounts_in(general, "What it passes to other funds") == [20, 20]
  expect general.contains("County: Levy")

  library = page_at(files, "funds/library.html")
  expect amounts_in(library, "What it gets from other funds") == [20, 20]
  expect not library.contains("What it passes")
}

test "a fund's page lists its revenues, and what its taxes raise" {
  files = site_of(tied_county().load())
  general = page_at(files, "funds/general.html")
  expect rows_in(general, "Its other revenues") == [
    "State <grant> For new <books>. It's earmarked for: Books. $15.00",
    "Rents $3.00",
    "Total $18.00",
  ]
  expect between(general, "<li>", "</li>").map(item => words_in(item))
    == ["County: Levy It raises $30 a year.", "City: Guard It raises $40.02 a year."]
  expect amounts_in(page_at(files, "funds/library.html"), "Its other revenues") == [5, 5]
  expect not page_at(site_of(small_county().load()), "funds/general.html")
    .contains("other revenues")
}

test "a fund's page shows how much of each spending and transfer is tied" {
  files = site_of(tied_county().load())
  (general, library) = (page_at(files, "funds/general.html"), page_at(files, "funds/library.html"))
  expect rows_in(general, "What it spends") == [
    "Police $30.02 tied, $29.98 left $60.00",
    "Fire $10.00 tied, $10.00 left $20.00",
    "Total $80.00",
  ]
  expect rows_in(general, "What it passes to other funds")[0]
    == "Library $15.00 tied, $5.00 left $20.00"
  expect rows_in(library, "What it gets from other funds")[0]
    == "General $15.00 tied, $5.00 left $20.00"
  expect rows_in(library, "What it spends")[0] == "Books $20.00 tied, $30.00 left $50.00"
}

// Whether a page's table has just these rows and their total. With no rows, there's no table.
fn has_table(page: Str, caption: Str, entries: [(Text, Usd)]) -> Bool {
  var expected = entries.map(((name, amount)) => "{name} {dollars(amount)}")
  if not entries.is_empty() {
    expected.push("Total {dollars(entries.sum(entry => entry.1))}")
  }

  rows_in(page, caption).sorted() == expected.sorted()
}

test "the funds' pages and the budgets' total count a transfer as a transfer, and not as spending" (
  seed: u32,
) {
  county = counties.generate(seed)
  files = site_of(county.files().load())
  var all_spent = Usd(0), all_passed = Usd(0)
  for fund, amounts in county.spending {
    page = page_at(files, "funds/fund-{fund}.html")
    spent = numbers(service_count).map(service => ("Service {service}", amounts[service]))
    passed = numbers(fund_count).filter_map(to => ("Fund {to}", try county.passed(fund, to)))
    got = numbers(fund_count).filter_map(from => ("Fund {from}", try county.passed(from, fund)))
    expect has_table(page, "What it spends", spent)
    expect has_table(page, "What it passes to other funds", passed)
    expect has_table(page, "What it gets from other funds", got)
    expect between(page, "<li>", "</li>").map(item => words_in(item))
      == numbers(tax_count).filter(tax => county.taxes[tax].fund == fund).map(tax_name)

    all_spent += spent.sum(entry => entry.1)
    all_passed += passed.sum(entry => entry.1)
  }

  expect words_in(page_at(files, "how-it-works.html")).contains(
    "spend {short_dollars(all_spent)}. They also pass {short_dollars(all_passed)} between"
  )
}
