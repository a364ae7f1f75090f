id,name,sex,sire,dam
1,Abel,M,,
2,Bea,F,,1
3,Cain,M,I,
1,Adam,M,,
