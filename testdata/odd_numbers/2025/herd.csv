id,name,sex,sire,dam,available
X2,Fern,F,,,
