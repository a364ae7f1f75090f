id,sex,sire,dam
archived,M,,
