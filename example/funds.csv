fund,about
County General Fund,The county's main account.
County Road Fund,Pays for roads and bridges outside the city.
County Garage Fund,"Charges other funds for repairs, and repays the general fund for its overhead."
Emergency Services Fund,Shared by the county and the city and the fire district.
Library Fund,
City General Fund,Millbrook's main account.
City Parks Fund,
School Operating Fund,
School Debt Fund,
Fire District Fund,
Flood District Fund,
