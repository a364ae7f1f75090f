id,sex,sire,dam
a,F,,,
