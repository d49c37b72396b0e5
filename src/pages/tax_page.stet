// The page about one tax.
import markup
import ../money { percent, short_dollars }
import ../region { TaxId }
import ../tax { Tax, TracedTax, sample_amount }
import ./layout { Site, amount_table, paragraph, share_row }

pub fn render(site: Site, id: TaxId) -> Html {
  traced = site.region.taxes[id]
  district = site.region.districts[traced.tax.district]
  areas = district.areas.map(area => site.region.areas[area].name)

  site.page(:topic, site.region.full_name(traced.tax), """
    {paragraph(traced.tax.about)}
    <p class="lead">{rate_of(traced.tax)}</p>
    <p>It's paid into {site.fund_link(:topic, traced.tax.fund)}. {earmark_of(traced)}</p>
    {sample_table(site, traced)}
    <h2>About {district.name}</h2>
    {paragraph(district.about)}
    <p>It covers: {areas.join(" · ")}</p>
    """)
}

fn rate_of(levied: Tax) -> Text {
  if levied.mills == 0 { return "Each home pays {short_dollars(levied.flat)}." }

  var text = "The rate is {money.mills_text(levied.mills)} on a home's assessed value"
  if levied.exemption > 0 { text.add(" above {short_dollars(levied.exemption)}") }
  if levied.flat > 0 {
    text.add(", plus {short_dollars(levied.flat)} for each home")
  }

  "{text}. A mill is $1 of tax for each $1,000 of value."
}

fn earmark_of(traced: TracedTax) -> Text {
  earmark = traced.tax.earmark else return ""
  purposes = earmark.sentence()
  if not traced.is_mixed { return purposes }
  "{purposes} That fund also pays for other things, which get none of this tax."
}

fn sample_table(site: Site, traced: TracedTax) -> Html {
  parts = traced.divide(sample_amount)
  rows = parts.sorted_by(part => -part.weight).map(part => {
    (service, amount) = (site.region.budget.services[part.service], part.amount)

    // A share that rounds to none or all of the sample isn't 0% or 100% of a larger charge.
    nearly = if parts.size == 1 { amount } else { amount.clamp(0.01, sample_amount - 0.01) }
    share_row("{service.name}", amount, sample_amount, percent(nearly, sample_amount))
  })

  amount_table("Where each {short_dollars(sample_amount)} ends up", rows, sample_amount)
}
