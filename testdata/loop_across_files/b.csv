id,name,sex,sire,dam,available
F2,Bea,F,M1,,
