id,sex,sire,dam
older,M,,
