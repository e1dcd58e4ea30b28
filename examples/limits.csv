name,min,max
Company,1000,1000
Leeds,,350
Truro,10,
