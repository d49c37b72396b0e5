district,covers,about
Alder County,*,"Runs the courts, the jail, rural roads and public health."
Alder School District,*,Public schools from kindergarten to grade 12.
City of Millbrook,Downtown Millbrook; Millbrook Riverside,"Police, fire, streets and parks in the city."
Rural Fire District,Alder Flats; North Hills,Fire protection outside the city.
Alder River Flood District,Millbrook Riverside; Alder Flats,Protects the low ground along the river.
