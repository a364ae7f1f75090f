id,name,sex,sire,dam,Available?,Max females
N1,Nero,M,R13,R14,no,0
