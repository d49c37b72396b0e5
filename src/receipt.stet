// A bill's payments, arranged as the lines that a resident reads.
import ./bill { Bill, Payment }
import ./budget { Budget, ServiceId }
import ./folding { Label, Threshold }
import ./money { Usd }

pub data Line { label: Label, payments: List<Payment> }

// The pages show this amount, and a Receipt's claims are about `amount_of`.
pub fn Line.amount(self) -> Usd {
  claim result == amount_of(self)

  @payments.sum(payment => payment.amount)
}

pub data Item { service: ServiceId, amount: Usd, payments: List<Payment> }

// Returns each service on the line, largest first.
pub fn Line.items(self) -> List<Item> {
  @payments
    .group_by(payment => payment.service)
    .map((service, payments) => Item {
      service,
      amount: payments.sum(each => each.amount),
      payments,
    })
    .sorted_by(item => -item.amount)
}

pub type Receipt { pub readonly bill: Bill, pub readonly lines: List<Line> }
  // The lines add up to the bill.
  claim @lines.sum(line => amount_of(line)) == @bill.charges.sum(charge => charge.amount)

  // Folding neither invents a payment nor hides one.
  claim every line in @lines {
    every payment in line.payments { @bill.payments.has(payment) }
  }
  claim every payment in @bill.payments {
    any line in @lines { line.payments.has(payment) }
  }

spec fn amount_of(line: Line) -> Usd { line.payments.sum(payment => payment.amount) }

// The largest line comes first, and "everything else" comes last.
pub fn receipt_for(budget: Budget, bill: Bill, threshold: Threshold) -> Receipt {
  claim result.bill == bill

  // No money is shown under the name of another service or group, such as one outside its earmark.
  claim every line in result.lines {
    every payment in line.payments { folding.describes(line.label, payment.service, budget) }
  }

  var amounts = Map<ServiceId, Usd>()
  for payment in bill.payments { amounts.get_or_insert(payment.service, 0) += payment.amount }
  labels = folding.labels(budget, amounts, threshold)

  var lines = lines_of(bill.payments, labels)
  lines.sort_by(line => (line.label is :everything_else, -line.amount()))
  Receipt { bill, lines }
}

fn lines_of(payments: [Payment], labels: Map<ServiceId, Label>) -> List<Line> {
  claim result.sum(line => amount_of(line)) == payments.sum(payment => payment.amount)
  claim every line in result {
    every payment in line.payments {
      payments.has(payment) and labels.get(payment.service) == line.label
    }
  }

  claim every payment in payments {
    any line in result { line.payments.has(payment) }
  }

  var lines = List<Line>()
  for done, payment in payments {
    invariant lines.sum(line => amount_of(line)) == payments[..done].sum(each => each.amount)

    label = labels.get(payment.service) else panic("every service that's paid has a label")
    if lines.find_where(line => line.label == label) is some(at) {
      lines[at].payments.push(payment)
    } else {
      lines.push(Line { label, payments: [payment] })
    }
  }

  lines
}

pub fn Receipt.title_of(self, budget: Budget, line: Line) -> Text {
  match line.label {
    :service(service) => budget.services[service].name
    :everything_else => "Everything else"
    :rest_of(group) => {
      has_own_line = @lines.any(
        other => other.label is :service(service) and budget.services[service].group == group
      )
      if has_own_line { "{group}: smaller items" } else { group }
    }
  }
}
