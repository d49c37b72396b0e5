// What one home owes in one area, and where each cent of it goes.
import ./budget { ServiceId }
import ./money { Amount, Usd }
import ./region { AreaId, Region, TaxId }

// What one tax charges the home.
pub data Charge { tax: TaxId, amount: Usd }

// The part of one tax's charge that's spent on one service.
pub data Payment { tax: TaxId, service: ServiceId, amount: Usd }

pub type Bill { pub readonly charges: List<Charge>, pub readonly payments: List<Payment> }
  claim @payments.sum(payment => payment.amount) == @charges.sum(charge => charge.amount)
  claim every payment in @payments { payment.amount > 0 }

pub fn Bill.total(self) -> Usd {
  claim result == @payments.sum(payment => payment.amount)

  @charges.sum(charge => charge.amount)
}

// Whether there's such a tax, and its district covers the area.
pub spec fn is_levied_in(region: Region, id: TaxId, area: AreaId) -> Bool {
  traced = region.taxes.get(Int(id)) else return false
  district = region.districts.get(Int(traced.tax.district)) else return false
  district.areas.has(area)
}

// Whether a payment's tax has no earmark, or has one that lists the payment's service.
pub spec fn keeps_earmark(region: Region, payment: Payment) -> Bool {
  traced = region.taxes.get(Int(payment.tax)) else return false
  earmark = traced.tax.earmark else return true
  earmark.services.has(payment.service)
}

pub spec fn paid_from(payments: [Payment], tax: TaxId) -> Usd {
  payments.sum(payment => if payment.tax == tax { payment.amount } else { 0 })
}

pub fn bill_for(region: Region, area: AreaId, value: Amount) -> Bill {
  // The home is charged each tax of the districts that cover it, once, and no other.
  claim every id: TaxId {
    result.charges.count(charge => charge.tax == id)
      == if is_levied_in(region, id, area) { 1 } else { 0 }
  }

  claim every charge in result.charges {
    is_levied_in(region, charge.tax, area)
      and charge.amount == region.taxes[charge.tax].tax.charge_on(value)
  }

  // Each tax is spent exactly once, and only on what it's for.
  claim every charge in result.charges { paid_from(result.payments, charge.tax) == charge.amount }
  claim every payment in result.payments {
    is_levied_in(region, payment.tax, area) and keeps_earmark(region, payment)
  }

  var charges = List<Charge>(), payments = List<Payment>()
  for id: TaxId, traced in region.taxes {
    invariant every payment in payments { Int(payment.tax) < id }

    // A later tax's payments never add to an earlier charge.
    invariant every charge in charges { paid_from(payments, charge.tax) == charge.amount }

    if not region.districts[traced.tax.district].areas.has(area) { continue }
    charge = Charge { tax: id, amount: traced.tax.charge_on(value) }
    added = payments_of(region, charge)
    prove paid_from(payments, id) == 0 and paid_from(added, id) == charge.amount

    payments.append(added)
    charges.push(charge)
  }

  Bill { charges, payments }
}

fn payments_of(region: Region, charge: Charge) -> List<Payment> {
  require charge.amount >= 0
  claim result.sum(payment => payment.amount) == charge.amount
  claim every payment in result {
    payment.tax == charge.tax and payment.amount > 0 and keeps_earmark(region, payment)
  }

  parts = region.taxes[charge.tax].divide(charge.amount)
  var payments = List<Payment>()
  payments.reserve(parts.size)
  for part in parts {
    if part.amount == 0 { continue }
    payments.push(Payment { tax: charge.tax, service: part.service, amount: part.amount })
  }

  payments
}
