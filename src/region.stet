// Everything that the volunteers entered, once it has been checked.
import ./budget { Budget, FundId }
import ./costs { Cost }
import ./money { Amount }
import ./tax { Earmark, Tax, TracedTax }

pub type RevenueId = index of Region.revenues
pub type AreaId = index of Region.areas
pub type DistrictId = index of Region.districts
pub type TaxId = index of Region.taxes
pub type HomeId = index of Region.homes

// Income of a fund that's neither a tax nor a transfer, such as a fee or a grant.
pub data Revenue { name: Text, fund: FundId, amount: Amount, earmark: Earmark?, about: Text = "" }

// A place whose homes all pay the same districts.
pub data Area { name: Text, about: Text = "" }

pub data District { name: Text, areas: List<AreaId>, about: Text = "" }

// A sample home, which gets a receipt in every area.
pub data Home { name: Text, value: Amount }

pub data Region {
  budget: Budget,
  revenues: List<Revenue> = [],
  areas: List<Area> = [],
  districts: List<District> = [],
  taxes: List<TracedTax> = [],
  costs: List<Cost> = [],  // one for each service, in order
  homes: List<Home> = [],
}

// Several districts may each have a tax of the same name.
pub fn Region.full_name(self, levied: Tax) -> Text {
  "{@districts[levied.district].name}: {levied.name}"
}

// Returns each revenue and each `raises`, with the fund that it's paid into.
pub fn Region.income(self) -> List<(FundId, Amount)> {
  @revenues.map(revenue => (revenue.fund, revenue.amount))
    + @taxes.filter_map(traced => (traced.tax.fund, try traced.tax.raises))
}
