district,tax,mills,exemption,flat,fund,earmark,about
Alder County,County general levy,3.85,25000,,County General Fund,,
Alder County,Road levy,0.92,25000,,County Road Fund,Road repair; Bridges,Approved by voters for paving and bridges.
Alder County,Library levy,0.41,,,Library Fund,Libraries,
Alder School District,School operating levy,6.275,25000,,School Operating Fund,Schools,
Alder School District,School bond levy,0.68,,,School Debt Fund,School bond payments,
City of Millbrook,City general levy,4.1,,,City General Fund,,
Rural Fire District,Fire levy,1.35,,,Fire District Fund,Public safety,
Alder River Flood District,Flood assessment,,,85,Flood District Fund,,The same for every home.
