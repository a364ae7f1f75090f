id,sex,sire,dam,Sire
a,F,,,b
