id,name,sex,sire,dam,available
H01,Inca,M,,,no
H02,Quilla,F,,,no
H03,Condor,M,,,no
H04,Misti,F,,,no
H05,Puma,M,,,no
H06,Nusta,F,,,no
H07,Tupac,M,,,no
H08,Sisa,F,,,no
H09,Apollo,M,H01,H02,no
H10,Clover,F,H03,H04,no
H11,Bruno,M,H05,H06,no
H12,Daisy,F,H07,H08,no
H13,Atlas,M,H09,H10,no
H14,Bella,F,H11,H12,no
H15,Hazel,F,H09,H12,no
H16,Luna,F,H13,H14,yes
H17,Orion,M,H13,H14,no
H18,Pepper,F,H13,H15,yes
H19,Comet,M,H13,R14,no
H20,Jasper,M,R13,H15,no
H21,Moss,M,H20,R16,yes
H22,Flint,M,R15,H10,no
H23,Ghost,M,,,no
H24,Rusty,M,,R14,no
R01,Amaru,M,,,no
R02,Killa,F,,,no
R03,Inti,M,,,no
R04,Wayra,F,,,no
R05,Kusi,M,,,no
R06,Urpi,F,,,no
R07,Rumi,M,,,no
R08,Tika,F,,,no
R09,Alder,M,R01,R02,no
R10,Poppy,F,R03,R04,no
R11,Cedar,M,R05,R06,no
R12,Iris,F,R07,R08,no
R13,Rowan,M,R09,R10,no
R14,Willow,F,R11,R12,no
R15,Zephyr,M,R13,R14,yes
R16,Fern,F,R13,R14,no
