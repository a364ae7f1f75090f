id,name,sex,notes,sire,dam
N1,Nero,M,",H13,H14
N2,Otto,gelding,",R13,R14
