id,sex,sire,dam
listed,F,,
