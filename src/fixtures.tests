// Small budgets and regions for tests, in which everything goes by number.
import ./budget { Budget, Fund, FundId, Service, ServiceId, Spending, Transfer }
import ./costs
import ./folding { Threshold }
import ./money { Amount, Mills, Usd }
import ./region { Area, AreaId, District, DistrictId, Home, Region }
import ./site
import ./tax { Earmark, Tax }

pub const fund_count = 5
pub const service_count = 6

// Services 0 to 2 are in one group, 3 and 4 in another, and 5 is alone.
const groups: List<Text> = ["Safety", "Safety", "Safety", "Culture", "Culture", "Roads"]

pub type FundNumber = Int where 0 <= it < fund_count
pub type ServiceNumber = Int where 0 <= it < service_count

// A billion dollars leaves room to balance a fund that's paid many times.
pub type EntryAmount = Usd where 0 <= it <= 1_000_000_000

// A fund spends on a service, or passes money to another fund.
pub type BudgetEntry =
  | spend(FundNumber, ServiceNumber, EntryAmount)
  | pass(FundNumber, FundNumber, EntryAmount)

pub fn fund_id(budget: Budget, number: Int) -> FundId { FundId.at(budget.funds, number) }

pub fn service_id(budget: Budget, number: Int) -> ServiceId {
  ServiceId.at(budget.services, number)
}

pub fn budget_of(entries: [BudgetEntry]) -> Budget {
  var budget = Budget {
    funds: List.filled_by(fund_count, n => Fund { name: "Fund {n}" }),
    services: List.filled_by(service_count, n => Service { name: "Service {n}", group: groups[n] }),
  }

  for entry in entries {
    match entry {
      :spend(fund, number, amount) => {
        service = service_id(budget, number)
        budget.funds[fund].spending.push(Spending { service, amount })
      }
      :pass(from, number, amount) => {
        to = fund_id(budget, number)
        budget.funds[from].transfers.push(Transfer { to, amount })
      }
    }
  }

  budget
}

// Like `budget_of`, but a fund with a gap spends what's missing on the service of its own number.
pub fn balanced_budget_of(entries: [BudgetEntry]) -> Budget {
  var budget = budget_of(entries)
  for gap in budget.gaps() {
    service = service_id(budget, Int(gap.fund))
    amount = Amount(Usd.units(Int(gap.cents)))
    budget.funds[gap.fund].spending.push(Spending { service, amount })
  }

  budget
}

pub type AreaNumber = Int where 0 <= it < 3

// A district with one tax.
pub data TaxingDistrict {
  areas: List<AreaNumber>,
  fund: FundNumber,
  mills: Mills = 0,
  flat: EntryAmount = 0,
  purposes: List<ServiceNumber>? = none,
}

pub fn area_id(region: Region, number: AreaNumber) -> AreaId { AreaId.at(region.areas, number) }

// A tax that can't be traced is left out, since the program refuses it.
pub fn region_of(entries: [BudgetEntry], districts: [TaxingDistrict]) -> Region {
  budget = balanced_budget_of(entries)
  var region = Region { budget, areas: List.filled_by(3, n => Area { name: "Area {n}" }) }
  for at, district in districts {
    areas = district.areas.map(number => area_id(region, number))
    region.districts.push(District { name: "District {at}", areas })
    levied = Tax {
      name: "Tax {at}",
      district: DistrictId.at(region.districts, at),
      fund: fund_id(budget, district.fund),
      mills: district.mills,
      flat: district.flat,
      earmark: district.purposes.map(numbers => Earmark {
        purposes: [],
        services: numbers.map(number => service_id(budget, number)),
      }),
    }

    if tax.trace_tax(budget, levied) is some(traced) { region.taxes.push(traced) }
  }

  region.costs = costs.of_services(budget, [])
  region
}

pub fn region_with_home(
  entries: [BudgetEntry],
  districts: [TaxingDistrict],
  value: Amount,
) -> Region {
  Region { ..region_of(entries, districts), homes: [Home { name: "Home", value }] }
}

// Passes `add` the path and the contents of each of the site's files.
pub fn generate(region: Region, title: Str, threshold: Threshold, add: fn(Str, Str)) {
  generator = site.Generator.new(region, title, threshold)
  for part in site.parts_of(region) { generator.generate(part, add) }
}
