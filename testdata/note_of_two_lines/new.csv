id,name,sex,sire,dam,notes
N1,Nero,M,H13,H14,calm

N2,Otto,M,R13,R14,"shy
kicks"
