name,min,max
Leeds,90%,110%
York,90%,110%
Bath,250,120%
