// Finds the mistakes that only show once all of a file has been read.
import ./money { Usd, dollars }
import ./region { AreaId, DistrictId, Region }
import ./sheet { Sheet }

// Returns what's wrong with a file, given the region as it is just after that file's last row.
pub fn problems_after(file: Sheet, region: Region) -> List<Text> {
  match file {
    :services => names_taken_for_lists(
      region.budget.services.flat_map(service => [service.name, service.group]),
      star_means_all: false,
    )
    :funds => []
    :areas => names_taken_for_lists(region.areas.map(area => area.name), star_means_all: true)
    :spending =>
      total_over_limit(region.budget.funds.flat_map(fund => fund.spending.map(s => s.amount)))
    :transfers => {
      too_much =
        total_over_limit(region.budget.funds.flat_map(fund => fund.transfers.map(t => t.amount)))
      if too_much.is_empty() { overfunded(file, region) } else { too_much }
    }
    :revenues => overfunded(file, region)
    :districts => uncovered_areas(region)
    :taxes => districts_without_taxes(region) + overfunded(file, region)
    :homes => overtaxed_homes(region)
  }
}

// Keeping each total under this lets later code add amounts up without overflow.
const max_total: Usd = 1_000_000_000_000_000

fn is_too_much(amounts: [Usd]) -> Bool {
  amounts.sum(amount => i128(amount.units)) > max_total.units
}

fn total_over_limit(amounts: [Usd]) -> List<Text> {
  if is_too_much(amounts) { ["the amounts add up to more than {dollars(max_total)}"] } else { [] }
}

fn overtaxed_homes(region: Region) -> List<Text> {
  region.homes
    .filter(home => is_too_much(region.taxes.map(traced => traced.tax.charge_on(home.value))))
    .map(home => "the taxes on \"{home.name}\" add up to more than {dollars(max_total)}")
}

// A fund can't get more than it pays out. That's judged after each file that adds to its income, so
// at transfers.csv there are no revenues or taxes yet.
fn overfunded(file: Sheet, region: Region) -> List<Text> {
  region.budget.gaps(region.income()).map(gap => {
    how_much = if gap.cents > max_total.units { "far" } else { dollars(Usd.units(Int(gap.cents))) }
    gets = if file is :transfers {
      "is passed {how_much} more"
    } else {
      "gets {how_much} more from transfers, revenues and taxes"
    }

    "\"{region.budget.funds[gap.fund].name}\" {gets} than it pays out. "
      + "If it saves that, add it to spending.csv as a service such as \"Reserves\""
  })
}

// A list that was meant to have the name "North; South" would be read as "North" and "South". If
// those are names too, nothing else would show the mistake.
fn names_taken_for_lists(names: [Text], star_means_all: Bool) -> List<Text> {
  keys = Set.of(names.map(name => sheet.key_of(name)))
  Set.of(names)
    .filter(name => if name.has(';') {
      name.split(';').all(part => keys.has(sheet.key_of(part)))
    } else {
      star_means_all and sheet.key_of(name) == "*"
    })
    .map(name => "\"{name}\" would be taken for several names. Rename it")
}

fn uncovered_areas(region: Region) -> List<Text> {
  covered = Set.of(region.districts.flat_map(district => district.areas))
  var messages = List<Text>()
  for id: AreaId, area in region.areas {
    if not covered.has(id) { messages.push("no district covers \"{area.name}\"") }
  }

  messages
}

fn districts_without_taxes(region: Region) -> List<Text> {
  taxing = Set.of(region.taxes.map(traced => traced.tax.district))
  var messages = List<Text>()
  for id: DistrictId, district in region.districts {
    if not taxing.has(id) { messages.push("\"{district.name}\" has no tax") }
  }

  messages
}
