id,name,sex,notes,sire,dam
N1,Nero,M,"shy, kicks",H13,H14
N2,Otto,M,staple 4",R13,R14
N3,"Pico, ""Jr""",M,"""",H20,R16
