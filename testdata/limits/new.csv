id,sex,Max_Females,sire,dam
zero,M,0,,
most,M,999,,
padded,M,0007,,
spaced,M," 12 ",,
blank,M,,,
female,F,3,,
