id,name,sex,sire,dam,available
00,Unknown,M,UNKNOWN,unk,
NA1,None,F,None,n/a,
A,,M,NA,?,
B,,F,-,0,
C,,M,00,NA1,
D,,F,C,B,
