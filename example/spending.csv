fund,service,amount
County General Fund,Sheriff,9400000
County General Fund,Courts,4100000
County General Fund,Health clinics,2600000
County General Fund,Restaurant inspections,310000
County General Fund,Mosquito control,120000
County General Fund,Animal control,380000
County General Fund,Museum,60000
County General Fund,Elections,540000
County General Fund,Administration,3200000
County General Fund,Reserves,500000
County Road Fund,Road repair,4800000
County Road Fund,Bridges,1900000
County Road Fund,Snow removal,850000
County Garage Fund,Vehicle upkeep,1050000
Emergency Services Fund,911 dispatch,1300000
Emergency Services Fund,Ambulances,2200000
Library Fund,Libraries,3100000
City General Fund,Police,6200000
City General Fund,Fire and rescue,3900000
City General Fund,Road repair,1700000
City General Fund,Street lights,290000
City General Fund,Administration,1500000
City Parks Fund,Parks,1250000
City Parks Fund,Swimming pool,210000
School Operating Fund,Classroom teaching,38500000
School Operating Fund,Special education,9200000
School Operating Fund,School buses,3400000
School Operating Fund,School buildings,6100000
School Operating Fund,School meals,700000
School Debt Fund,School bond payments,4300000
Fire District Fund,Fire and rescue,2100000
Flood District Fund,Levees and drains,640000
Flood District Fund,Mosquito control,45000
