stone,team,pin,a,b
G3 Anna,Sweden,12.5,,
G3 Marta,Italy,7,,
