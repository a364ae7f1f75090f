id,name,sex,sire,dam,available
H01,Inca,M,,,no
H02,Quilla,F,,,
H03,Condor,M,,,no
H04,Misti,F,,,
H05,Puma,M,,,no
H06,Nusta,F,,,
H07,Tupac,M,,,no
H08,Sisa,F,,,
H09,Apollo,M,H01,H02,no
H10,Clover,F,H03,H04,
H11,Bruno,M,H05,H06,no
H12,Daisy,F,H07,H08,
H13,Atlas,M,H09,H10,yes
H14,Bella,F,H11,H12,
H15,Hazel,F,H09,H12,
H16,Luna,F,H13,H14,
H17,Orion,M,H13,H14,yes
H18,Pepper,F,H13,H15,
H19,Comet,M,H13,R14,yes
H20,Jasper,M,R13,H15,yes
H21,Moss,M,H20,R16,yes
H22,Flint,M,R15,H10,yes
H23,Ghost,M,,,yes
H24,Rusty,M,,R14,yes
