source,fund,amount,earmark,about
State health grant,County General Fund,1700000,Health clinics,Pays for vaccinations and walk-in care.
Restaurant permits,County General Fund,310000,Restaurant inspections,Set each year to cover the cost of inspections.
Court fees,County General Fund,900000,Courts,
Sales tax,County General Fund,4200000,,The county's share of the local sales tax.
State gas tax,County Road Fund,1600000,Road repair; Bridges; Snow removal,
Ambulance fees,Emergency Services Fund,450000,Ambulances,Mostly paid by insurers.
State library aid,Library Fund,250000,Libraries,
State gas tax,City General Fund,600000,Roads and transit,
Sales tax,City General Fund,1900000,,The city's share of the local sales tax.
Pool fees,City Parks Fund,140000,Swimming pool,Day tickets and swimming lessons.
State school aid,School Operating Fund,24500000,Schools,
Federal special education grant,School Operating Fund,2400000,Special education,
Meal sales and subsidies,School Operating Fund,620000,School meals,
