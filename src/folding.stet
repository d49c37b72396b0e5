// Decides which line of a receipt each service goes on.
import ./budget { Budget, ServiceId }
import ./money { Usd }

pub type Percent = Decimal(2)

// An item is tiny if it's under this percentage of the bill.
pub type Threshold = Percent where 0 <= it <= 100

pub type Label = service(ServiceId) | rest_of(group: Text) | everything_else

// Whether a line with this label may have money that's spent on this service.
pub spec fn describes(label: Label, service: ServiceId, budget: Budget) -> Bool {
  match label {
    :service(named) => named == service
    :rest_of(group) => if budget.services.get(Int(service)) is some(paid) {
      paid.group == group
    } else {
      true
    }
    :everything_else => true
  }
}

spec fn fit(chosen: Map<ServiceId, Label>, budget: Budget) -> Bool {
  every service, label in chosen { describes(label, service, budget) }
}

fn is_tiny(amount: Usd, total: Usd, threshold: Threshold) -> Bool {
  // A Percent counts hundredths of a percent.
  i128(amount.units) * 10_000 < i128(total.units) * threshold.units
}

// Takes what each service gets, and returns each one's label. The tiny services of a group share a
// line, and whatever is still tiny after that shares the last line. A line is never made for one
// item alone, since that would hide a name and save no room.
pub fn labels(
  budget: Budget,
  amounts: Map<ServiceId, Usd>,
  threshold: Threshold,
) -> Map<ServiceId, Label> {
  claim fit(result, budget)

  total = amounts.values().sum()
  var chosen = Map<ServiceId, Label>(), tiny = List<ServiceId>()
  for service, amount in amounts {
    invariant fit(chosen, budget)

    chosen[service] = :service(service)
    if is_tiny(amount, total, threshold) { tiny.push(service) }
  }

  var still_tiny = List<List<ServiceId>>()
  for group, members in tiny.group_by(service => budget.services[service].group) {
    invariant fit(chosen, budget)

    if members.size > 1 {
      for service in members { chosen[service] = :rest_of(group) }
    }

    together = members.sum(service => amounts.get(service) else panic("it came from amounts"))
    if is_tiny(together, total, threshold) { still_tiny.push(members) }
  }

  if still_tiny.size > 1 {
    for members in still_tiny {
      for service in members { chosen[service] = :everything_else }
    }
  }

  chosen
}
