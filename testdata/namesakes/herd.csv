id,name,sex,sire,dam,available
F1,Star,F,,,
F2,STAR,F,,,
F3,Luna,F,,,
Luna,Pearl,F,,,
M1,Star,M,,,no
