id,sex,sire,dam
Ñusta,F,,
