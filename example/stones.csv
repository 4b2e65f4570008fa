team,stone,pin,a,b
Sweden,G1 Anna,20.1,,
Sweden,G1 Sara,,45.0,50.0
Italy,G1 Marta,4.8,,
Italy,G1 Giulia,miss,,
Sweden,G2 Anna,61.3,,
Italy,G2 Marta,4.8,,
