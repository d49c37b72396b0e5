// Turns the volunteers' files into a Region a row at a time, or says what's wrong with them.
import ./budget { Budget, Fund, FundId, Service, ServiceId, Spending, Transfer }
import ./costs
import ./file_checks
import ./meaning { has_districts, has_taxes }
import ./region { Area, AreaId, District, DistrictId, Home, Region, Revenue, RevenueId, TaxId }
import ./sheet { Names, Problem, Row, Sheet }
import ./tax { Earmark, Tax }
import ./tied { Source, spares_general_taxes }

// The mistakes in the first file that has any. Later files refer to its names, so their errors
// would mostly be echoes.
pub data Invalid { problems: List<Problem> }

type Loader {
  region: Region = Region { budget: Budget {} },
  service_names: Names = Names.new(:services),
  fund_names: Names = Names.new(:funds),
  area_names: Names = Names.new(:areas),
  district_names: Names = Names.new(:districts),
  home_names: Names = Names.new(:homes),
  groups: Map<Text, Text> = Map(),
  pairs: Set<(Sheet, Text, Text)> = Set(),
  source_rows: Map<Source, Row> = Map(),
}
  // A name that's looked up leads to the thing of that name.
  claim has_names(@area_names, @region.areas.map(area => area.name))
  claim has_names(@service_names, @region.budget.services.map(service => service.name))
  claim has_names(@fund_names, @region.budget.funds.map(fund => fund.name))
  claim has_names(@district_names, @region.districts.map(district => district.name))

  // A group has just one spelling.
  claim every key, group in @groups { key == sheet.key_of(group) }
  claim every service in @region.budget.services {
    @groups.get(sheet.key_of(service.group)) == service.group
  }

spec fn has_names(names: Names, listed: [Text]) -> Bool {
  names.keys().size == listed.size
    and every at, name in listed { names.keys()[at] == sheet.key_of(name) }
}

// Whether reading a file has left alone what belongs to the others.
spec fn only_changes(file: Sheet, before: Region, after: Region) -> Bool {
  (file is :services | :funds | :spending | :transfers or after.budget == before.budget)
    and (file is :revenues or after.revenues == before.revenues)
    and (file is :areas or after.areas == before.areas)
    and (file is :districts or after.districts == before.districts)
    and (file is :taxes or identical(after.taxes, before.taxes))
    and identical(after.costs, before.costs)
}

// Whether all the tied money that was entered is counted once, within each service's spending.
spec fn has_costs(region: Region) -> Bool {
  costs.are_costs_of(region.costs, region.budget)
    and region.costs.sum(cost => cost.tied) == tied.entered_in(region)
}

spec fn has_read_districts(region: Region) -> Bool {
  any sheet.rows_of(file, _) returned rows { file is :districts and has_districts(region, rows) }
}

spec fn has_read_taxes(region: Region) -> Bool {
  any sheet.rows_of(file, _) returned rows { file is :taxes and has_taxes(region, rows) }
}

pub fn load<E>(text_of: fn(Sheet) -> Text fails E) -> Region {
  claim if succeeds { has_read_districts(result) and has_read_taxes(result) }
  claim if succeeds { has_costs(result) and spares_general_taxes(result) }
  claim if succeeds { sheet.rows_of never failed and Loader.add_rows never failed }

  var loader = Loader {}
  for done, file in Sheet.all {
    invariant if done <= Int(Sheet.districts) { loader.region.districts.is_empty() }
    invariant if done > Int(Sheet.districts) { has_read_districts(loader.region) }
    invariant if done <= Int(Sheet.taxes) { loader.region.taxes.is_empty() }
    invariant if done > Int(Sheet.taxes) { has_read_taxes(loader.region) }
    invariant if done > Int(Sheet.taxes) {
      has_costs(loader.region) and spares_general_taxes(loader.region)
    }

    text = text_of(file)
    rows = sheet.rows_of(file, text) catch problem { fail Invalid { problems: [problem] } }
    loader.add_rows(file, rows)
    if file is :taxes { loader.take_off_tied_money() }
  }

  take loader.region
}

fn Loader.add_rows(edit self, file: Sheet, rows: [Row]) {
  proved require if file is :districts { @region.districts.is_empty() }
  proved require if file is :taxes { @region.taxes.is_empty() }
  claim if succeeds and file is :districts { has_districts(@region, rows) }
  claim if succeeds and file is :taxes { has_taxes(@region, rows) }
  claim if succeeds and file is :taxes { spares_general_taxes(@region) }
  claim only_changes(file, old @region, @region)

  // A mistake that was found in a row or in the whole file is never passed over.
  claim if succeeds {
    Loader.add_row never failed and Loader.add_row.calls.size == rows.size
  }

  claim if succeeds {
    any file_checks.problems_after(_, _) returned messages { messages.is_empty() }
  }

  var problems = List<Problem>()
  for done, row in rows {
    invariant if problems.is_empty() and file is :districts { has_districts(@region, rows[..done]) }
    invariant if problems.is_empty() and file is :taxes { has_taxes(@region, rows[..done]) }
    invariant if problems.is_empty() and file is :taxes { spares_general_taxes(@region) }
    invariant only_changes(file, old @region, @region)
    invariant if problems.is_empty() { Loader.add_row never failed }
    invariant Loader.add_row.calls.size == done

    @add_row(file, row) catch problem { problems.push(problem) }
  }

  if rows.is_empty() and file is not :transfers | :revenues {
    problems.push(file.problem("it has no rows"))
  }

  if problems.is_empty() {
    problems = file_checks.problems_after(file, @region).map(message => file.problem(message))
  }

  if not problems.is_empty() { fail Invalid { problems } }
}

fn Loader.add_row(edit self, file: Sheet, row: Row) {
  about = row.text_or_blank("about")
  match file {
    :services => {
      group = @group_named(row.required("group"))
      name = @service_names.define(row, "service")
      @region.budget.services.push(Service { name, group, about })
    }
    :funds => @region.budget.funds.push(Fund { name: @fund_names.define(row, "fund"), about })
    :spending => @add_spending(row)
    :transfers => @add_transfer(row)
    :revenues => @add_revenue(row)
    :areas => @region.areas.push(Area { name: @area_names.define(row, "area"), about })
    :districts => @add_district(row)
    :taxes => @add_tax(row)
    :homes => {
      name = @home_names.define(row, "home")
      @region.homes.push(Home { name, value: row.amount("value") })
    }
  }
}

fn Loader.take_off_tied_money(edit self) {
  proved require spares_general_taxes(@region)
  claim tied.has_same_entries(@region, old @region)
  claim if succeeds { has_costs(@region) and spares_general_taxes(@region) }

  {
    draws = tied.take_off(edit @region)
    @region.costs = costs.of_services(@region.budget, draws)
  } catch refused {
    fail Invalid {
      problems: refused.refusals.map(refusal => {
        row = @source_rows.get(refusal.source) else panic("a source was read from a row")
        row.problem(refusal.reason)
      }),
    }
  }
}

// A group is spelled as it first was.
fn Loader.group_named(edit self, name: Str) -> Text {
  @groups.get_or_insert(sheet.key_of(name), name)
}

fn Loader.fund_in(self, row: Row, column: Str) -> FundId {
  FundId.at(@region.budget.funds, @fund_names.look_up(row, row.required(column)))
}

// Refuses a row that repeats two names of an earlier one. A transfer is printed in the budgets of
// both its funds, so it's easily entered twice.
fn Loader.note_pair(edit self, file: Sheet, row: Row, first: Str, second: Str) {
  (one, other) = (row.required(first), row.required(second))
  if not @pairs.add((file, sheet.key_of(one), sheet.key_of(other))) {
    fail row.problem("an earlier row also has {first} \"{one}\" and {second} \"{other}\"")
  }
}

fn Loader.add_spending(edit self, row: Row) {
  fund = @fund_in(row, "fund")
  position = @service_names.look_up(row, row.required("service"))
  service = ServiceId.at(@region.budget.services, position)
  @note_pair(:spending, row, "fund", "service")
  @region.budget.funds[fund].spending.push(Spending { service, amount: row.amount("amount") })
}

fn Loader.add_transfer(edit self, row: Row) {
  (from, to) = (@fund_in(row, "from"), @fund_in(row, "to"))
  if from == to { fail row.problem("a fund can't pass money to itself") }
  @note_pair(:transfers, row, "from", "to")
  @region.budget.funds[from].transfers.push(Transfer { to, amount: row.amount("amount") })
}

fn Loader.add_revenue(edit self, row: Row) {
  fund = @fund_in(row, "fund")
  @note_pair(:revenues, row, "source", "fund")
  @region.revenues.push(Revenue {
    name: row.required("source"),
    fund,
    amount: row.amount("amount"),
    earmark: row.optional("earmark", (_, _) => @earmark_in(row)),
    about: row.text_or_blank("about"),
  })

  @source_rows[:revenue(RevenueId.at(@region.revenues, @region.revenues.size - 1))] = row
}

fn Loader.add_district(edit self, row: Row) {
  claim if succeeds {
    @region.districts.last() is some(district)
      and @region.districts == old @region.districts + [district]
      and meaning.is_district_of(row, district, @region.areas)
  }

  areas = @covered_areas(row)
  name = @district_names.define(row, "district")
  @region.districts.push(District { name, areas, about: row.text_or_blank("about") })
}

fn Loader.covered_areas(self, row: Row) -> List<AreaId> {
  claim if succeeds { meaning.are_areas_of(row, result, @region.areas) }

  if row.required("covers") == "*" {
    return List.filled_by(@region.areas.size, at => AreaId.at(@region.areas, at))
  }

  names = row.names("covers")
  var covered = Set<AreaId>()
  for done, name in names {
    invariant every id: AreaId {
      covered.has(id)
        == (Int(id) < @region.areas.size
          and meaning.has_name(names[..done], @region.areas[id].name))
    }

    _ = covered.add(AreaId.at(@region.areas, @area_names.look_up(row, name)))
  }

  covered.keys()
}

fn Loader.add_tax(edit self, row: Row) {
  claim if succeeds {
    @region.taxes.last() is some(traced)
      and identical(@region.taxes, old @region.taxes + [traced])
      and traced.pays_what_is_left(@region.budget)
      and meaning.is_tax_of(
        row,
        traced.tax,
        @region.districts,
        @region.budget.fund_names(),
        @region.budget.services,
      )
  }

  district = @district_names.look_up(row, row.required("district"))
  @note_pair(:taxes, row, "district", "tax")
  if not row.has("mills") and not row.has("flat") {
    fail row.problem("a tax needs a rate in \"mills\", or an amount in \"flat\"")
  }

  levied = Tax {
    name: row.required("tax"),
    district: DistrictId.at(@region.districts, district),
    fund: @fund_in(row, "fund"),
    mills: row.optional("mills", Row.mills) else 0,
    exemption: row.optional("exemption", Row.amount) else 0,
    flat: row.optional("flat", Row.amount) else 0,
    earmark: row.optional("earmark", (_, _) => @earmark_in(row)),
    raises: row.optional("raises", Row.amount),
    about: row.text_or_blank("about"),
  }

  // The tax is followed through the whole budget here, so that one that's never spent is refused
  // with this file's other bad rows, and `is_mixed` is about all that its fund pays for. If there's
  // any tied money, `tied.take_off` later follows it again through what's left.
  traced = tax.trace_tax(@region.budget, levied) else {
    what = if levied.earmark is none { "any service" } else { "what this tax is earmarked for" }
    fail row.problem("nothing in \"{row.required("fund")}\" ends up being spent on {what}")
  }

  @region.taxes.push(traced)
  @source_rows[:tax(TaxId.at(@region.taxes, @region.taxes.size - 1))] = row
}

fn Loader.earmark_in(self, row: Row) -> Earmark {
  claim if succeeds {
    row.names("earmark") returns purposes
      and result.purposes == purposes
      and meaning.are_services_for(purposes, result.services, @region.budget.services)
      and meaning.are_surely_meant(purposes, result.services, @region.budget.services)
  }

  purposes = row.names("earmark")
  var services = List<ServiceId>()
  for done, purpose in purposes {
    invariant meaning.are_services_for(purposes[..done], services, @region.budget.services)

    services.append(@services_for(row, purpose))
  }

  Earmark { purposes, services }
}

// A purpose is a service, or else a whole group. A name that's both means the service if that's in
// the group, since it's then the narrower. Otherwise there's no telling which was meant.
fn Loader.services_for(self, row: Row, purpose: Str) -> List<ServiceId> {
  claim if succeeds {
    services = @region.budget.services
    every id: ServiceId {
      result.has(id)
        == (Int(id) < services.size and meaning.is_for(purpose, services[Int(id)], services))
    }
  }

  claim if succeeds {
    services = @region.budget.services
    every id in result { meaning.is_surely_for(purpose, services[Int(id)], services) }
  }

  if @service_names.find(purpose) is some(at) {
    own_group = @region.budget.services[at].group
    if @groups.get(sheet.key_of(purpose)) is some(group) and group != own_group {
      fail row.problem("\"{purpose}\" is a group, and a service in \"{own_group}\". Rename one")
    }

    return [ServiceId.at(@region.budget.services, at)]
  }

  group = @groups.get(sheet.key_of(purpose))
    else fail row.problem("\"{purpose}\" isn't a service or a group in services.csv")
  var members = List<ServiceId>()
  for id: ServiceId, service in @region.budget.services {
    invariant every member: ServiceId {
      members.has(member)
        == (Int(member) < Int(id) and @region.budget.services[Int(member)].group == group)
    }

    if service.group == group { members.push(id) }
  }

  members
}
