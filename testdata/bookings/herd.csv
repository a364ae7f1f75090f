id,name,sex,sire,dam,available,max_females
A1,,M,,,no,
A2,,F,,,no,
B1,,M,,,no,
B2,,F,,,no,
C1,,M,,,no,
C2,,F,,,no,
M1,Ash,M,A1,A2,yes,
M2,Birch,M,B1,B2,yes,
F1,Cleo,F,C1,C2,,
F2,Dora,F,B1,B2,,
F3,Eve,F,C1,C2,no,
