id,name,sex,sire,dam,available
R15,Zephyr,M,R13,R14,yes
R16,Fern,F,R13,R14,
R13,Rowan,M,R09,R10,yes
R14,Willow,F,R11,R12,
R09,Alder,M,R01,R02,no
R10,Poppy,F,R03,R04,
R11,Cedar,M,R05,R06,no
R12,Iris,F,R07,R08,
R01,Amaru,M,,,no
R02,Killa,F,,,
R03,Inti,M,,,no
R04,Wayra,F,,,
R05,Kusi,M,,,no
R06,Urpi,F,,,
R07,Rumi,M,,,no
R08,Tika,F,,,
