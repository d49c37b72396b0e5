service,group,about
Classroom teaching,Schools,"Teachers, aides and materials in the district's eleven schools."
Special education,Schools,Teaching and therapy for students with disabilities.
School buses,Schools,Daily routes for about 3100 students.
School buildings,Schools,"Heating, cleaning and repairs."
School bond payments,Schools,Principal and interest on the bonds that built Alder High.
School meals,Schools,Breakfast and lunch.
Police,Public safety,Patrols and detectives in the city of Millbrook.
Sheriff,Public safety,Patrols outside the city and the county jail.
Fire and rescue,Public safety,Fire stations and their crews.
Ambulances,Public safety,Paramedics on call at all hours.
911 dispatch,Public safety,One call center for the whole county.
Animal control,Public safety,The shelter and its officers.
Courts,Public safety,"Judges, prosecutors and public defenders."
Road repair,Roads and transit,Paving and potholes.
Bridges,Roads and transit,Inspecting and rebuilding 42 bridges.
Snow removal,Roads and transit,Plowing and salting.
Street lights,Roads and transit,Power and lamps.
Vehicle upkeep,Roads and transit,The garage that services county and road vehicles.
Libraries,Parks and culture,Four branches and a bookmobile.
Parks,Parks and culture,"Playgrounds, trails and ball fields."
Swimming pool,Parks and culture,The outdoor pool on Mill Street.
Museum,Parks and culture,A grant to the county historical society.
Health clinics,Health,Vaccinations and walk-in care.
Restaurant inspections,Health,Food safety checks.
Mosquito control,Health,Treating standing water each spring.
Levees and drains,Flood control,Keeping the Alder River in its banks.
Administration,General government,"Finance, legal advice and elected officials."
Elections,General government,Voter rolls and polling places.
Reserves,General government,Money that's saved for later years.
