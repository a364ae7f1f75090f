id,name,sex,sire,dam,available
F1,Luna,X,,,

M1,"Ash,M,,,
