id,name,sex,colour,breeder,born,sire,dam
N0,Nina,F,white,Hillside,2024,H13,H15
N1,Nero,M,",",",H13,H14
N2,Otto,M,",",",R13,R14
