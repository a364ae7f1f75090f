id,name,sex,sire,dam,available,Available?
N1,Nero,M,R13,R14,yes,no
