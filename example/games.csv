game,winner,loser
G1,Italy,Sweden
G2,Sweden,Italy
