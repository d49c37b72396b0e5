// The front page, where residents find their area.
import markup
import ../bill
import ../money { dollars, short_dollars }
import ../region { AreaId, HomeId }
import ./layout { Level, Site, aside, paragraph }

pub fn index_page(site: Site) -> Html {
  var sections = List<Html>()
  for area: AreaId, _ in site.region.areas { sections.push(area_section(site, area)) }

  site.page(
    :top,
    "What does your property tax buy?",
    """
      <p>Your bill is several taxes, from districts that overlap. Find your area, and choose the home
      that's most like yours to see where the money ends up.</p>
      {sections}
      """,
  )
}

fn area_section(site: Site, id: AreaId) -> Html {
  area = site.region.areas[id]
  districts = site.region.districts.filter_map(district => if district.areas.has(id) {
    district.name
  } else {
    none
  })

  var choices = List<Html>()
  for home: HomeId, sample in site.region.homes {
    total = bill.bill_for(site.region, id, sample.value).total()
    link = Level.top.link(site.receipt_path(id, home), sample.name)
    value = aside("Assessed at {short_dollars(sample.value)}")
    choices.push("<li>{link}{value}<b>{dollars(total)} a year</b></li>\n")
  }

  """
    <section>
    <h2>{area.name}</h2>
    {paragraph(area.about)}
    <p><small>Taxed by: {districts.join(" · ")}</small></p>
    <ul class="homes">
    {choices}</ul>
    </section>

    """
}
