id,name,sex,sire,dam,available
D1,Daisy,F,,,
S1,Inca,M,,,no
F1,Luna,F,Unknown,,
M1,Rusty,M,Unknown,D1,
M2,Moss,M,S1,D1,
Unknown,,M,,,no
