id,name,sex,sire,dam,available
F1,Luna,F,S1,D1,
M1,Jasper,M,S2,D2,
S1,,M,G1,G2,no
S2,,M,G1,G2,no
G1,,M,,,no
G2,,F,,,no
D1,,F,,,no
D2,,F,,,no
