id,name,sex,sire,dam,available
S1,Inca,M,,,no
D1,,F,,,
D2,,F,,,
S2,,M,,,no
D3,,F,S2,D2,
F1,Luna,F,S1,D1,
M1,Alder,M,S1,D2,
M2,Birch,M,S1,D3,
M4,Elm,M,S2,D2,
M3,Cedar,M,S2,D2,
