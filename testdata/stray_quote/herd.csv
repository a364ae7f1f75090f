id,name,sex,sire,dam
1,Atlas,M,,
2,Bella,F,,
3,Luna,F,1,2
4,"Orion,M,1,2
5,"Zephyr",M,,
