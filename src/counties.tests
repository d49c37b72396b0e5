// Generated counties, as the files that volunteers would write. Each is valid, and says for itself
// what its files mean, so that tests can follow it from the files to the pages.
import ./fixtures { FundNumber, ServiceNumber, fund_count, service_count }
import ./money { Amount, Mills, Usd }
import ./sheet { Sheet }

pub const area_count = 5
pub const district_count = 4
pub const tax_count = 7
pub const home_count = 3

// Services 0 and 3 are in group 0, and so on.
const group_count = 3

pub type AreaNumber = Int where 0 <= it < area_count
pub type HomeNumber = Int where 0 <= it < home_count
type GroupNumber = Int where 0 <= it < group_count
type Covers = List<AreaNumber> where 1 <= it.size <= 8
pub type Purpose = service(ServiceNumber) | group(GroupNumber)
type Purposes = List<Purpose> where it.size <= 6

// Every fund spends on every service, and more than it can be passed, so any tax can be followed.
type Spent = Usd where 100 <= it <= 1_000_000
type Passed = Usd where 0 <= it <= 100

pub data Levy { fund: FundNumber, mills: Mills, exemption: Amount, flat: Amount, earmark: Purposes }

pub data County {
  spending: [[Spent; service_count]; fund_count],
  transfers: [[Passed?; fund_count]; fund_count],
  covers: [Covers; district_count],  // District 0 covers every area, whatever this says.
  taxes: [Levy; tax_count],
  homes: [Amount; home_count],
}

// A district's taxes aren't next to each other in their file.
pub fn district_of(tax: Int) -> Int { tax % district_count }

pub fn group_of(service: Int) -> Int { service % group_count }

pub fn numbers(count: Int) -> List<Int> { List.filled_by(count, n => n) }

pub fn County.is_covered(self, area: Int, district: Int) -> Bool {
  district == 0 or @covers[district].any(covered => covered == area)
}

pub fn County.passed(self, from: Int, to: Int) -> Usd? {
  if from == to { none } else { Usd(try @transfers[from][to]) }
}

pub fn Levy.may_pay_for(self, service: Int) -> Bool {
  @earmark.is_empty() or @earmark.any(purpose => match purpose {
    :service(named) => named == service
    :group(named) => named == group_of(service)
  })
}

pub fn Levy.purposes(self) -> List<Text> {
  @earmark.map(purpose => match purpose {
    :service(n) => "Service {n}"
    :group(n) => "group {n}"
  })
}

pub fn County.text_of(self, file: Sheet) -> Text {
  var rows = List<Text>()
  match file {
    :services => {
      rows.push("service,group,about")
      for n in 0..service_count {
        rows.push("Service {n},Group {group_of(n)},About service {n}")
      }
    }
    :funds => rows = described("fund", "Fund", fund_count)
    :spending => {
      rows.push("service,fund,amount")
      for service in 0..service_count {
        for fund, amounts in @spending {
          rows.push("Service {service},FUND {fund},{amounts[service]}")
        }
      }
    }
    :transfers => {
      rows.push("from,to,amount")
      for from in 0..fund_count {
        for to in 0..fund_count {
          if @passed(from, to) is some(amount) { rows.push("Fund {from},fund {to},{amount}") }
        }
      }
    }
    :areas => rows = described("area", "Area", area_count)
    :districts => {
      rows.push("district,covers,about")
      for n, areas in @covers {
        names = if n == 0 { "*" } else { areas.map(area => "area  {area}").join(" ; ") }
        rows.push("District {n},{names},About district {n}")
      }
    }
    :taxes => {
      rows.push("district,tax,fund,earmark,about,mills,exemption,flat")
      for n, levy in @taxes {
        names = "District {district_of(n)},Tax {n},Fund {levy.fund},{levy.purposes().join(";")}"
        mills = if levy.mills == 0 and levy.flat > 0 { "" } else { "{levy.mills}" }
        rows.push("{names},About tax {n},{mills},{cell(levy.exemption)},{cell(levy.flat)}")
      }
    }
    :homes => {
      rows.push("home,value")
      for n, value in @homes { rows.push("Home {n},{value}") }
    }
  }

  rows.join("\n")
}

fn described(column: Str, name: Str, count: Int) -> List<Text> {
  ["{column},about"] + List.filled_by(count, n => "{name} {n},About {column} {n}")
}

// Writes an optional amount as a spreadsheet shows it.
fn cell(amount: Usd) -> Text {
  if amount == 0 { "" } else { "\"${amount.text().with_commas()}\"" }
}
