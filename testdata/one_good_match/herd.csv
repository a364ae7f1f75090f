id,name,sex,sire,dam,available
F1,Bella,F,S1,D1,
F2,Luna,F,S2,D2,
M1,Alder,M,S3,D3,
M2,Birch,M,S2,D4,
S1,,M,,,no
S2,,M,,,no
S3,,M,,,no
D1,,F,,,no
D2,,F,,,no
D3,,F,,,no
D4,,F,,,no
