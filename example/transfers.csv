from,to,amount
County General Fund,County Road Fund,2000000
County General Fund,County Garage Fund,500000
County General Fund,Emergency Services Fund,1800000
County General Fund,Library Fund,400000
County Road Fund,County Garage Fund,700000
County Garage Fund,County General Fund,150000
City General Fund,City Parks Fund,1100000
City General Fund,Emergency Services Fund,900000
Fire District Fund,Emergency Services Fund,350000
