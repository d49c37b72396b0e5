area,about
Downtown Millbrook,"Inside the city limits, above the flood plain."
Millbrook Riverside,"Inside the city limits, between Water Street and the river."
Alder Flats,Farmland along the river outside the city.
North Hills,The rest of the county.
