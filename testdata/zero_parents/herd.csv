id,name,sex,sire,dam,available
S,Inca,M,0,0,
D,Daisy,F,0,0,
A,Atlas,M,S,D,
B,Bella,F,S,0,
C,Comet,M,A,B,
