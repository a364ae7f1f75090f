id,name,sex,sire,dam,available
F1,Luna,F,,,
M1,Abel,M,,F2,
