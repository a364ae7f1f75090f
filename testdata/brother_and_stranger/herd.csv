id,name,sex,sire,dam,available
F1,Luna,F,M1,F2,
M1,Atlas,M,M0,F0,no
F2,Bella,F,,,
M0,Inca,M,,,no
F0,Quilla,F,,,no
M2,Orion,M,M1,F2,
M3,Ghost,M,,,
