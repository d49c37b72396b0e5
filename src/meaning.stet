// What the volunteers' rows mean, in README.md's terms. The loader's claims are stated with these.
import ./budget { Service, ServiceId }
import ./money { Amount }
import ./region { Area, AreaId, District, Region }
import ./sheet { Row, key_of }
import ./tax { Tax }

pub spec fn has_name(names: [Text], name: Str) -> Bool {
  any listed in names { key_of(listed) == key_of(name) }
}

pub spec fn covers(row: Row, area: Area) -> Bool {
  row.text_or_blank("covers") == "*"
    or (row.names("covers") returns names and has_name(names, area.name))
}

// Whether `covered` has each area that a district's row covers, and no other.
pub spec fn are_areas_of(row: Row, covered: [AreaId], areas: [Area]) -> Bool {
  every id: AreaId {
    covered.has(id) == (Int(id) < areas.size and covers(row, areas[Int(id)]))
  }
}

// A purpose names a service, or else a group.
pub spec fn is_for(purpose: Str, service: Service, services: [Service]) -> Bool {
  if any other in services { key_of(other.name) == key_of(purpose) } {
    key_of(service.name) == key_of(purpose)
  } else {
    key_of(service.group) == key_of(purpose)
  }
}

// Whether `allowed` has each service that one of the purposes is for, and no other.
pub spec fn are_services_for(purposes: [Text], allowed: [ServiceId], services: [Service]) -> Bool {
  every id: ServiceId {
    allowed.has(id)
      == (Int(id) < services.size
        and any purpose in purposes { is_for(purpose, services[Int(id)], services) })
  }
}

// Whether a service is within a purpose whichever the volunteers meant by it, a service or a group.
pub spec fn is_surely_for(purpose: Str, service: Service, services: [Service]) -> Bool {
  every other in services {
    (key_of(other.name) != key_of(purpose) or key_of(service.name) == key_of(purpose))
      and (key_of(other.group) != key_of(purpose) or key_of(service.group) == key_of(purpose))
  }
}

// Whether `allowed` has no service that the volunteers may have meant to leave out.
pub spec fn are_surely_meant(purposes: [Text], allowed: [ServiceId], services: [Service]) -> Bool {
  every id in allowed {
    Int(id) < services.size
      and any purpose in purposes { is_surely_for(purpose, services[Int(id)], services) }
  }
}

pub spec fn is_district_of(row: Row, district: District, areas: [Area]) -> Bool {
  district.name == row.text_or_blank("district") and are_areas_of(row, district.areas, areas)
}

// A blank cell counts as 0.
spec fn is_amount_of(row: Row, column: Str, amount: Amount) -> Bool {
  if row.has(column) {
    money.parse_amount(row.text_or_blank(column)) == amount
  } else {
    amount == 0
  }
}

spec fn has_rate_of(row: Row, levied: Tax) -> Bool {
  is_amount_of(row, "exemption", levied.exemption)
    and is_amount_of(row, "flat", levied.flat)
    and if row.has("mills") {
      money.parse_mills(row.text_or_blank("mills")) == levied.mills
    } else {
      levied.mills == 0
    }
}

spec fn has_earmark_of(row: Row, levied: Tax, services: [Service]) -> Bool {
  earmark = levied.earmark else return not row.has("earmark")
  row.names("earmark") returns purposes
    and are_services_for(purposes, earmark.services, services)
    and are_surely_meant(purposes, earmark.services, services)
}

pub spec fn is_tax_of(
  row: Row,
  levied: Tax,
  districts: [District],
  funds: [Text],
  services: [Service],
) -> Bool {
  opaque

  district = districts.get(Int(levied.district)) else return false
  fund = funds.get(Int(levied.fund)) else return false
  levied.name == row.text_or_blank("tax")
    and key_of(district.name) == key_of(row.text_or_blank("district"))
    and key_of(fund) == key_of(row.text_or_blank("fund"))
    and has_rate_of(row, levied)
    and has_earmark_of(row, levied, services)
    and if row.has("raises") {
      money.parse_amount(row.text_or_blank("raises")) == levied.raises
    } else {
      levied.raises is none
    }
}

// Whether the region has a district for each of these rows, in order, and no other.
pub spec fn has_districts(region: Region, rows: [Row]) -> Bool {
  region.districts.size == rows.size
    and every at, district in region.districts { is_district_of(rows[at], district, region.areas) }
}

// Whether the region has a tax for each of these rows, in order, and no other.
pub spec fn has_taxes(region: Region, rows: [Row]) -> Bool {
  region.taxes.size == rows.size and every at, traced in region.taxes {
    is_tax_of(
      rows[at],
      traced.tax,
      region.districts,
      region.budget.fund_names(),
      region.budget.services,
    )
  }
}
