id,sex,sire,dam
hidden,M,,
