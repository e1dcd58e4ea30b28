name,parent,forecast,weight
Company,,1000,5
North,Company,640,2
Leeds,North,410,1
York,North,265.5,1
South,Company,430,2
Bath,South,310,3
Exeter,South,190,1
Truro,South,12,0.5
