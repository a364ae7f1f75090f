id,name,sex,sire,dam
4,Dot,F,1,
1,Abel,M,,2
2,Bea,F,3,
3,Cain,M,1,
