id,sex,sire,dam
a,F,,
b,F,a
