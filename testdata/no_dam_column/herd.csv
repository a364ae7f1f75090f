id,sex,sire
a,F,
