import random { Rng }
import tasks
import unicode
import ./bill
import ./counties { district_of, group_of, numbers }
import ./data_files { DataFiles, small_county }
import ./fixtures
import ./money { Usd }

fn problems_with(file: Sheet, rows: Str) -> Text { small_county().plus_rows(file, rows).problems() }

// Returns the services that the last tax pays for.
fn earmarked_services(files: DataFiles) -> List<Int> {
  region = files.load()
  region.taxes[region.taxes.size - 1].shares.map(share => Int(share.service))
}

test "a district covers every area, or those that it names" {
  region = small_county()
    .plus_rows(:districts, "Port,farms; Farms\n")
    .plus_rows(:taxes, "Port,Levy,0,General,\n")
    .load()
  expect region.districts.map(district => district.areas.map(area => Int(area)))
    == [[0, 1], [0], [1]]
}

test "an earmark names services or groups" {
  expect earmarked_services(small_county()) == [0, 1]
  expect earmarked_services(small_county().plus_rows(:taxes, "City,New,1,General,fire; CULTURE\n"))
    == [1, 2]
}

test "an earmark that names both a group and a service in it means the service" {
  expect earmarked_services(
    small_county()
      .plus_rows(:services, "Safety,safety\n")
      .plus_rows(:spending, "General,Safety,1\n")
  ) == [3]
}

test "an earmark for a group isn't taken over by a service of that name in another group" {
  expect small_county()
    .plus_rows(:services, "Safety,Culture\n")
    .plus_rows(:spending, "General,Safety,1\n")
    .load() fails Invalid { problems: [Problem { sheet: :taxes, line: 3, .. }] }
}

test "a list is read to its end, however long it is" {
  names = List.filled_by(300, n => "N{n}")
  all_but_first = names[1..].join(";")
  region = small_county()
    .plus_rows(:services, names.map(name => "{name},Other\n").join(""))
    .plus_rows(:spending, names.map(name => "General,{name},1\n").join(""))
    .plus_rows(:areas, names.join("\n"))
    .plus_rows(:districts, "Port,{all_but_first}\n")
    .plus_rows(:taxes, "Port,Levy,1,General,{all_but_first}\n")
    .load()
  expect region.districts[0].areas.size == 302
  expect region.districts[2].areas.map(area => region.areas[area].name) == names[1..]
  expect region.taxes[2].shares.map(share => region.budget.services[share.service].name)
    == names[1..]
}

test "districts, taxes and homes are loaded as they were entered" (seed: u32) {
  county = counties.generate(seed)
  region = county.files().load()
  expect region.districts.size == county.covers.size and region.taxes.size == county.taxes.size
  expect region.homes.map(home => home.value) == county.homes
  for n, district in region.districts {
    expect district.areas.map(area => Int(area)).sorted()
      == numbers(counties.area_count).filter(area => county.is_covered(area, n))
  }

  for n, levy in county.taxes {
    levied = region.taxes[n].tax
    expect Int(levied.district) == district_of(n) and Int(levied.fund) == levy.fund
    expect (levied.mills, levied.exemption, levied.flat) == (levy.mills, levy.exemption, levy.flat)
    expect region.taxes[n].shares.map(share => Int(share.service)).sorted()
      == numbers(fixtures.service_count).filter(service => levy.may_pay_for(service))
  }
}

test "a budget is loaded as it was entered, with each transfer once" (seed: u32) {
  county = counties.generate(seed)
  budget = county.files().load().budget
  expect budget.services.map(service => service.group)
    == numbers(fixtures.service_count).map(n => "Group {group_of(n)}")
  expect budget.funds.size == county.spending.size
  for n, fund in budget.funds {
    expect fund.spending.map(item => (Int(item.service), Usd(item.amount)))
      == numbers(fixtures.service_count).map(service => (service, county.spending[n][service]))
    expect fund.transfers.map(transfer => (Int(transfer.to), Usd(transfer.amount)))
      == numbers(fixtures.fund_count).filter_map(to => (to, try county.passed(n, to)))
  }
}

fn some_char_that_is(property: Str, edit rng: Rng) -> Char {
  ends = unicode.property_ranges(property) else panic("Unicode has {property}")
  range = rng.below(ends.size / 2)
  Char.of(u32(rng.between(ends[2 * range], ends[2 * range + 1]))) else panic("it's a character")
}

// Returns any of Unicode's spaces that doesn't end a row, often with an invisible mark beside it.
fn some_gap(edit rng: Rng) -> Text {
  space = some_char_that_is("White_Space", edit rng)
  mark = "{some_char_that_is("Default_Ignorable_Code_Point", edit rng)}".repeat(rng.below(2))
  if space is '\n' | '\r' { " {mark}" } else { "{mark}{space}" }
}

// Returns a file that a reader couldn't tell from this one, other than by its spacing.
fn as_pasted(text: Str, edit rng: Rng) -> Text {
  var pasted = ""
  for char in text.replace(",,", ", ,").chars {
    pasted.add(if char == ' ' { some_gap(edit rng) } else { "{char}" })
  }

  pasted
}

test "files that look the same give the same bills, whatever spaces and marks are in them" (
  seed: u32,
) {
  files = counties.generate(seed).files()
  var rng = random.new(seed)
  typed = files.load()
  pasted = load(file => as_pasted(files.text_of(file), edit rng))
  for area: AreaId, _ in typed.areas {
    for home in typed.homes {
      expect bill.bill_for(pasted, area, home.value) == bill.bill_for(typed, area, home.value)
    }
  }
}

test "every bad row of a file is reported" {
  expect problems_with(:spending, "Genral,Fire,1\nLibrary,Fire,1\nLibrary,Maps,1\n") == """
    spending.csv:5: "Genral" isn't in funds.csv
    spending.csv:7: "Maps" isn't in services.csv
    """
}

// Each row would be valid, if it had a name or a number in place of its question mark.
const rows_with_a_hole: List<(Sheet, Text)> = [
  (:spending, "?,Fire,1"),
  (:spending, "Library,?,1"),
  (:spending, "Library,Fire,?"),
  (:transfers, "?,General,1"),
  (:transfers, "Library,?,1"),
  (:transfers, "Library,General,?"),
  (:revenues, "Fees,?,1,"),
  (:revenues, "Fees,General,?,"),
  (:revenues, "Fees,General,1,Fire;?"),
  (:districts, "Port,?"),
  (:districts, "Port,Town;Farms;?"),
  (:taxes, "?,New,1,General,"),
  (:taxes, "City,New,?,General,"),
  (:taxes, "City,New,1,?,"),
  (:taxes, "City,New,1,General,Fire;Police;?"),
  (:homes, "Hut,?"),
]

test "a name or a number that's missing or wrong is reported at its line" {
  (file, row) = each(rows_with_a_hole)
  line = small_county().text_of(file).lines().size + 1
  files = small_county().plus_rows(file, row.replace("?", each("", "Nobody", "-1", "1O")))
  expect files.load() fails Invalid(e)
    and e.problems.map(problem => (problem.sheet, problem.line)) == [(file, some(line))]
}

test "an optional cell that's wrong isn't taken to be blank" {
  cells = each("4%,,85,", "1,lots,,", "1,,-5,", "1,,,2M")
  taxes = "district,tax,fund,earmark,mills,exemption,flat,raises\nCity,Levy,General,,{cells}\n"
  expect small_county().with_text(:taxes, taxes).load() fails Invalid {
    problems: [Problem { sheet: :taxes, line: 2, .. }],
  }
}

test "nothing can be entered twice" {
  expect problems_with(:services, "fire,Roads\n") == `services.csv:5: "fire" is listed twice`
  expect problems_with(:funds, "General\n") == `funds.csv:4: "General" is listed twice`
  expect problems_with(:areas, "Town\n") == `areas.csv:4: "Town" is listed twice`
  expect problems_with(:homes, "House,1\n") == `homes.csv:3: "House" is listed twice`
  expect problems_with(:spending, "General,FIRE,20\n").contains("an earlier row")
  expect problems_with(:transfers, "general,Library,20\n")
    == `transfers.csv:3: an earlier row also has from "general" and to "Library"`
  expect problems_with(:spending, "General,Fire,20\n").contains("an earlier row")
  expect problems_with(:taxes, "County,Levy,5,General,\n").contains("an earlier row")
  expect problems_with(:districts, "City,Farms\n") == `districts.csv:4: "City" is listed twice`
}

test "a tax that's pasted in again, with a space or a mark that can't be seen, isn't charged twice" {
  name = each("Park\u{a0}levy", "Park levy\u{200b}")
  expect problems_with(:taxes, "City,Park levy,1,General,\nCity,{name},1,General,\n")
    .starts_with("taxes.csv:5: an earlier row")
}

test "a no-break space in a service's group doesn't leave it out of that group's earmark" {
  expect earmarked_services(
    small_county()
      .plus_rows(:services, "Pool,Open air\nTrails,Open\u{a0}air\n")
      .plus_rows(:spending, "General,Pool,1\nGeneral,Trails,1\n")
      .plus_rows(:taxes, "City,New,1,General,Open air\n")
  ) == [3, 4]
}

test "money that can't be followed is refused" {
  expect problems_with(:transfers, "Library,Library,1\n")
    == "transfers.csv:3: a fund can't pass money to itself"
  expect problems_with(:transfers, "Library,General,100.01\n")
    .starts_with(`transfers.csv: "General" is passed $0.01 more than it pays out.`)
  expect small_county()
    .plus_rows(:funds, "Idle\n")
    .plus_rows(:taxes, "City,New,1,Idle,\n")
    .load() fails Invalid { problems: [Problem { sheet: :taxes, line: 4, .. }] }
}

test "revenues, and what taxes raise, are loaded as they were entered" {
  region = small_county()
    .plus_rows(:revenues, "Fines,library,$1.50,culture\nFines,General,2,\n")
    .plus_column(:taxes, "raises", ["", "0"])
    .load()
  expect region.revenues.map(revenue => (revenue.name, Int(revenue.fund), Usd(revenue.amount)))
    == [("Fines", 1, 1.50), ("Fines", 0, 2)]
  expect region.revenues[0].earmark is some(earmark) and earmark.services.map(id => Int(id)) == [2]
  expect region.revenues[1].earmark is none
  expect region.taxes[0].tax.raises is none and region.taxes[1].tax.raises == 0
}

test "a revenue needs a source, and can't be entered twice for one fund" {
  expect problems_with(:revenues, ",General,1,\n") == `revenues.csv:2: "source" is blank`
  expect problems_with(:revenues, "Fines,General,1,\nFINES,general,2,Fire\n")
    == `revenues.csv:3: an earlier row also has source "FINES" and fund "general"`
}

test "a fund can't get more than it pays out, from transfers, revenues and taxes together" {
  at_the_limit = small_county()
    .plus_rows(:revenues, "Rents,Library,30,\nRents,General,50,\n")
    .plus_column(:taxes, "raises", ["40", "10"])
  expect at_the_limit.problems() == "no problem"
  expect problems_with(:revenues, "Rents,Library,30.01,\n")
    .starts_with(`revenues.csv: "Library" gets $0.01 more from transfers, revenues and taxes than`)

  over_the_limit = small_county()
    .plus_rows(:revenues, "Rents,General,50,\n")
    .plus_column(:taxes, "raises", ["40", "10.01"])
  expect over_the_limit.problems().starts_with(`taxes.csv: "General" gets $0.01 more`)
}

test "revenues too large to add up are refused by their fund's name" {
  revenues = List.filled_by(1001, n => "R{n},General,1000000000000,\n").join("")
  expect problems_with(:revenues, revenues).starts_with(`revenues.csv: "General" gets far more`)
}

test "an earmark that can't be kept is refused" {
  expect problems_with(:taxes, "City,New,1,Library,Fire\n")
    == `taxes.csv:4: nothing in "Library" ends up being spent on what this tax is earmarked for`
  expect problems_with(:taxes, "City,New,1,General,Fire;Parks\n")
    == `taxes.csv:4: "Parks" isn't a service or a group in services.csv`
}

test "what would leave a tax off a receipt is refused" {
  expect problems_with(:districts, "Port,Twon\n") == `districts.csv:4: "Twon" isn't in areas.csv`
  expect problems_with(:districts, "Port,Town\n") == `taxes.csv: "Port" has no tax`
  expect problems_with(:taxes, "City,New,,General,\n").contains("a tax needs a rate")
  expect small_county().with_rows(:districts, "City,Town\n").load() fails Invalid {
    problems: [Problem { message: `no district covers "Farms"`, .. }],
  }
}

test "every area with no district, and every district with no tax, is reported" {
  uncovered = small_county().with_rows(:areas, "A\nB\nC\nD\nE").with_rows(:districts, "City,B;D")
  expect uncovered.load() fails Invalid(areas)
    and areas.problems.map(p => p.message)
      == ["A", "C", "E"].map(name => "no district covers \"{name}\"")

  untaxed = small_county().with_rows(:districts, "Port,*\nCounty,*\nCity,*\nPark,*")
  expect untaxed.load() fails Invalid(districts)
    and districts.problems.map(p => p.message) == [`"Port" has no tax`, `"Park" has no tax`]
}

test "a name that a list would take for something else is refused" {
  expect problems_with(:areas, "town;Farms\n")
    == `areas.csv: "town;Farms" would be taken for several names. Rename it`
  expect problems_with(:areas, "*\n")
    == `areas.csv: "*" would be taken for several names. Rename it`
  expect problems_with(:areas, "*\u{200b}\n").ends_with("several names. Rename it")
  expect problems_with(:services, each("Fire; Culture,Other\n", "Other,Fire; Culture\n"))
    == `services.csv: "Fire; Culture" would be taken for several names. Rename it`
}

test "any other name may have a semicolon, and a list that has it is refused" {
  expect problems_with(:areas, "Town; east\n") == "no problem"
  expect problems_with(:services, "Fire; rescue,Safety\n") == "no problem"
  expect small_county()
    .plus_rows(:areas, "Town; east\n")
    .plus_rows(:districts, "Port,Town; east\n")
    .load() fails Invalid { problems: [Problem { message: `"east" isn't in areas.csv`, .. }] }
}

test "only transfers.csv and revenues.csv may have no rows" {
  empty = each(Sheet.all)
  headings = Text(small_county().text_of(empty).lines()[0])
  _ = small_county().with_text(empty, headings).load() catch e {
    expect e.problems == [empty.problem("it has no rows")] and empty is not :transfers | :revenues
    return
  }

  expect empty is :transfers | :revenues
}

test "totals too large to work with are refused" {
  many_funds = small_county().plus_rows(:funds, List.filled_by(1001, n => "F{n}\n").join(""))
  spending = List.filled_by(1001, n => "F{n},Fire,1000000000000\n").join("")
  transfers = List.filled_by(1001, n => "F{n},Library,1000000000000\n").join("")
  expect many_funds.plus_rows(:spending, spending).load() fails Invalid {
    problems: [Problem { sheet: :spending, line: none, .. }],
  }

  expect many_funds.plus_rows(:transfers, transfers).load() fails Invalid {
    problems: [
      Problem { message: "the amounts add up to more than $1,000,000,000,000,000.00", .. },
    ],
  }

  taxes = List.filled_by(1001, n => "City,T{n},1000,General,\n").join("")
  expect small_county()
    .plus_rows(:taxes, taxes)
    .plus_rows(:homes, "Palace,1000000000000\n")
    .load() fails Invalid { problems: [Problem { sheet: :homes, line: none, .. }] }
}

test "a damaged file is loaded or refused, with no crash or hang" (
  damaged: Sheet,
  position: u8,
  new_byte: Ascii?,
) {
  var bytes = copy small_county().text_of(damaged).bytes
  at = Int(position) % bytes.size
  if new_byte is some(byte) { bytes[at] = byte } else { bytes.truncate(at) }
  text = bytes.into_text() else panic("it's ASCII")
  _ = tasks.isolated(limits: tasks.Limits { cpu: :total(1s) }, () => {
    small_county().with_text(damaged, text).load().taxes.size catch Invalid(_) { 0 }
  })
}
