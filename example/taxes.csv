district,tax,mills,exemption,flat,fund,earmark,raises,about
Alder County,County general levy,3.85,25000,,County General Fund,,16940000,
Alder County,Road levy,0.92,25000,,County Road Fund,Road repair; Bridges,4048000,Approved by voters for paving and bridges.
Alder County,Library levy,0.41,,,Library Fund,Libraries,1968000,
Alder School District,School operating levy,6.275,25000,,School Operating Fund,Schools,27610000,
Alder School District,School bond levy,0.68,,,School Debt Fund,School bond payments,3264000,
City of Millbrook,City general levy,4.1,,,City General Fund,,12710000,
Rural Fire District,Fire levy,1.35,,,Fire District Fund,Public safety,2295000,
Alder River Flood District,Flood assessment,,,85,Flood District Fund,,578000,The same for every home.
