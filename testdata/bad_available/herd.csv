id,sex,sire,dam,available
a,M,,,sold
