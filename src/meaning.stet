// What the volunteers' rows mean, in README.md's terms. The loader's claims are stated with these.
import ./budget { Service, ServiceId }
import ./region { Area, AreaId }
import ./sheet { Row, key_of }

pub spec fn has_name(names: [Text], name: Str) -> Bool {
  any listed in names { key_of(listed) == key_of(name) }
}

pub spec fn covers(row: Row, area: Area) -> Bool {
  row.text_or_blank("covers") == "*"
    or (row.names("covers") returns names and has_name(names, area.name))
}

// Whether `covered` has each area that a district's row covers, and no other.
pub spec fn are_areas_of(row: Row, covered: [AreaId], areas: [Area]) -> Bool {
  every id: AreaId {
    covered.has(id) == (Int(id) < areas.size and covers(row, areas[Int(id)]))
  }
}

// A purpose names a service, or else a group.
pub spec fn is_for(purpose: Str, service: Service, services: [Service]) -> Bool {
  if any other in services { key_of(other.name) == key_of(purpose) } {
    key_of(service.name) == key_of(purpose)
  } else {
    key_of(service.group) == key_of(purpose)
  }
}

// Whether `allowed` has each service that one of the purposes is for, and no other.
pub spec fn are_services_for(purposes: [Text], allowed: [ServiceId], services: [Service]) -> Bool {
  every id: ServiceId {
    allowed.has(id)
      == (Int(id) < services.size
        and any purpose in purposes { is_for(purpose, services[Int(id)], services) })
  }
}
