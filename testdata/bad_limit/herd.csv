id,name,sex,sire,dam,available,max_females
F1,Luna,F,,,,
M1,Alder,M,,,,n/a
