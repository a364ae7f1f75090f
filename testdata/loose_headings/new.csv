id,name,sex,sire,dam,Available?,Max females,Available 2026
N1,Nero,M,R13,R14,no,0,yes
N2,Otto,M,R13,R14,yes,1,no
