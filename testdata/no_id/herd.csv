id,sex,sire,dam
,F,,
