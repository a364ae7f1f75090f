id,sex,sire,dam
a,X,,
