id,name,sex,sire,dam,available,max_females
S,,M,,,no,
D,,F,,,no,
M1,Ash,M,S,D,," 007 "
M2,Birch,M,S,D,,
a1,Cleo,F,,,,
B1,Dora,F,,,,
