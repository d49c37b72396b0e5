home,value
Small condo,140000
Typical house,285000
Large house,560000
