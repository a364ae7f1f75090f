id,name,sex,sire,dam,available
X1,Eve,F,,,
