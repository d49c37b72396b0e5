// Generated counties, as the files that volunteers would write. Each is valid, and says for itself
// what its files mean, so that tests can follow it from the files to the pages.
import random { Rng }
import ./data_files { DataFiles }
import ./fixtures { fund_count, service_count }
import ./money { Amount, Mills, Rate, Usd }
import ./sheet { Sheet }

pub const area_count = 5
pub const district_count = 4
pub const tax_count = 7
pub const home_count = 3

// Services 0 and 3 are in group 0, and so on.
const group_count = 3

pub type CountyArea = Int where 0 <= it < area_count
pub type CountyHome = Int where 0 <= it < home_count
pub type Purpose = service(Int) | group(Int)

pub data Levy { fund: Int, mills: Mills, exemption: Amount, flat: Amount, earmark: List<Purpose> }

pub data County {
  spending: List<List<Usd>>,    // by fund, and then by service
  transfers: List<List<Usd?>>,  // by the fund that pays, and then by the one that's paid
  covers: List<List<Int>>,      // by district. The first covers every area, whatever this says.
  taxes: List<Levy>,
  homes: List<Amount>,
}

// A County is too large to be a test's parameter: its lists would come out nearly empty.
//
// Every fund spends on every service, and more than it can be passed, so any tax can be followed.
pub fn generate(seed: u32) -> County {
  var rng = random.new(seed)
  County {
    spending: List.filled_by(
      fund_count,
      _ => List.filled_by(service_count, _ => 100 + some_amount(edit rng, 8)),
    ),
    transfers: List.filled_by(fund_count, _ => List.filled_by(fund_count, _ => if rng.chance(0.4) {
      some(Usd(some_amount(edit rng, 4)))
    } else {
      none
    })),
    covers: List.filled_by(
      district_count,
      _ => List.filled_by(rng.between(1, 6), _ => rng.below(area_count)),
    ),
    taxes: List.filled_by(tax_count, _ => some_levy(edit rng)),
    homes: List.filled_by(home_count, _ => some_amount(edit rng, 14)),
  }
}

// Returns a number of up to this many digits. Short ones are as likely as long ones.
fn some_number(edit rng: Rng, max_digits: Int) -> Int {
  rng.below(Int(10).pow(rng.between(0, max_digits)))
}

fn some_amount(edit rng: Rng, max_digits: Int) -> Amount {
  Amount(Usd(0.01) * some_number(edit rng, max_digits))
}

fn some_levy(edit rng: Rng) -> Levy {
  purpose_count = if rng.chance(0.4) { 0 } else { rng.between(1, 5) }
  Levy {
    fund: rng.below(fund_count),
    mills: Mills(Rate(0.000001) * some_number(edit rng, 9)),
    exemption: if rng.chance(0.5) { some_amount(edit rng, 9) } else { 0 },
    flat: if rng.chance(0.5) { some_amount(edit rng, 6) } else { 0 },
    earmark: List.filled_by(purpose_count, _ => if rng.chance(0.7) {
      Purpose.service(rng.below(service_count))
    } else {
      Purpose.group(rng.below(group_count))
    }),
  }
}

// A district's taxes aren't next to each other in their file.
pub fn district_of(tax: Int) -> Int { tax % district_count }

pub fn group_of(service: Int) -> Int { service % group_count }

pub fn numbers(count: Int) -> List<Int> { List.filled_by(count, n => n) }

pub fn County.is_covered(self, area: Int, district: Int) -> Bool {
  district == 0 or @covers[district].has(area)
}

pub fn County.passed(self, from: Int, to: Int) -> Usd? {
  if from == to { none } else { @transfers[from][to] }
}

pub fn Levy.may_pay_for(self, service: Int) -> Bool {
  @earmark.is_empty() or @earmark.any(purpose => match purpose {
    :service(named) => named == service
    :group(named) => named == group_of(service)
  })
}

pub fn Levy.purposes(self) -> List<Text> {
  @earmark.map(purpose => match purpose {
    :service(n) => "Service {n}"
    :group(n) => "group {n}"
  })
}

pub fn tax_name(tax: Int) -> Text { "District {district_of(tax)}: Tax {tax}" }

// Works a charge out from README.md's words, without the program's arithmetic.
pub fn charge_of(levy: Levy, value: Usd) -> Usd {
  billionths = i128(max(value.units - levy.exemption.units, 0)) * levy.mills.units
  levy.flat + Usd(0.01) * Int((billionths + 500_000_000) / 1_000_000_000)
}

// Returns the taxes that an area pays, a district at a time.
pub fn taxes_in(county: County, area: Int) -> List<Int> {
  numbers(tax_count).filter(tax => county.is_covered(area, district_of(tax))).sorted_by(district_of)
}

pub fn bill_in(county: County, area: Int, value: Usd) -> Usd {
  taxes_in(county, area).sum(tax => charge_of(county.taxes[tax], value))
}

pub fn County.files(self) -> DataFiles { DataFiles(file => @text_of(file)) }

fn County.text_of(self, file: Sheet) -> Text {
  var rows = List<Text>()
  match file {
    :services => {
      rows.push("service,group,about")
      for n in 0..service_count {
        rows.push("Service {n},Group {group_of(n)},About service {n}")
      }
    }
    :funds => rows = described("fund", "Fund", fund_count)
    :spending => {
      rows.push("service,fund,amount")
      for service in 0..service_count {
        for fund, amounts in @spending {
          rows.push("Service {service},FUND {fund},{amounts[service]}")
        }
      }
    }
    :transfers => {
      rows.push("from,to,amount")
      for from in 0..fund_count {
        for to in 0..fund_count {
          if @passed(from, to) is some(amount) { rows.push("Fund {from},fund {to},{amount}") }
        }
      }
    }
    :revenues => rows.push(file.header())
    :areas => rows = described("area", "Area", area_count)
    :districts => {
      rows.push("district,covers,about")
      for n, areas in @covers {
        names = if n == 0 { "*" } else { areas.map(area => "area  {area}").join(" ; ") }
        rows.push("District {n},{names},About district {n}")
      }
    }
    :taxes => {
      rows.push("district,tax,fund,earmark,about,mills,exemption,flat")
      for n, levy in @taxes {
        names = "District {district_of(n)},Tax {n},Fund {levy.fund},{levy.purposes().join(";")}"
        mills = if levy.mills == 0 and levy.flat > 0 { "" } else { "{levy.mills}" }
        rows.push("{names},About tax {n},{mills},{cell(levy.exemption)},{cell(levy.flat)}")
      }
    }
    :homes => {
      rows.push("home,value")
      for n, value in @homes { rows.push("Home {n},{value}") }
    }
  }

  rows.join("\n")
}

fn described(column: Str, name: Str, count: Int) -> List<Text> {
  ["{column},about"] + List.filled_by(count, n => "{name} {n},About {column} {n}")
}

// Writes an optional amount as a spreadsheet shows it.
fn cell(amount: Usd) -> Text {
  if amount == 0 { "" } else { "\"${amount.text().with_commas()}\"" }
}
