id,name,sex,sire,dam,available,max_females
F1,Bella,F,S1,D1,,0
F2,Daisy,F,,,yes,
F3,Hazel,F,S2,D2,,
F4,Iris,F,S3,D3,,
F5,Luna,F,,,,
F6,Poppy,F,,,no,
F7,Willow,F,,,,
M1,Alder,M,S3,D4,,2
M2,Birch,M,S3,D5,,
M3,Cedar,M,S3,D6,,0
M4,Ghost,M,,,,5
M5,Rusty,M,Unknown,D6,,
M6,Sold,M,S1,D6,no,9
S1,,M,,,no,
S2,,M,,,no,
S3,,M,,,no,
D1,,F,,,no,
D2,,F,,,no,
D3,,F,,,no,
D4,,F,,,no,
D5,,F,,,no,
D6,,F,,,no,
