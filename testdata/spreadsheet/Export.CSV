Dam,Notes,ID,Sire,Sex,Name
,"shy, but kind",a, ,female,"Ñusta ""Nu"", II"
,,,,,
 a ,,b,,m,