id,name,sex,sire,dam,available
L1,Luna,F,L2,L3,
L2,,M,L4,L5,
L3,,F,L6,L7,
L4,,M,L8,L9,
L5,,F,L10,L11,
L6,,M,L12,L13,
L7,,F,L14,L15,
L8,,M,,,
L9,,F,,,
L10,,M,,,
L11,,F,,,
L12,,M,,,
L13,,F,,,
L14,,M,,,
L15,,F,,,
Z1,Zephyr,M,Z2,Z3,
Z2,,M,Z4,Z5,
Z3,,F,Z6,Z7,
Z4,,M,N/A,Z9,
Z5,,F,Z10,Z11,
Z6,,M,Z12,Z13,
Z7,,F,Z14,Z15,
Z9,,F,,,
Z10,,M,,,
Z11,,F,,,
Z12,,M,,,
Z13,,F,,,
Z14,,M,,,
Z15,,F,,,
