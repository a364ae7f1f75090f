id,name,sex,sire,dam,available
S1,,M,,,no
D1,,F,,,
S2,,M,,,no
D2,,F,,,
F1,Luna,F,,,
M1,Alder,M,S1,D1,
D3,,F,S2,D2,
M2,Birch,M,S1,D3,
M3,Cedar,M,M1,D3,
M0,Dune,M,M1,D1,
G1,Ghost,M,,,
G2,Rusty,M,,D3,
