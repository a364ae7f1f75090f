id,sex,sire,dam
backup,M,,
