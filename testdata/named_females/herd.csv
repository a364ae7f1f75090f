id,name,sex,sire,dam,available,max_females
F9,Luna,F,,,,
F10,Bella,F,,,no,
F2,Daisy,F,,,,
F3,Hazel,F,,,,
M1,Alder,M,S1,D1,,
M2,Birch,M,S2,D2,,1
S2,,M,G1,G2,no,
S1,,M,,,no,
G1,,M,,,no,
D1,,F,,,no,
D2,,F,,,no,
G2,,F,,,no,
