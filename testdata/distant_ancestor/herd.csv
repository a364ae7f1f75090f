id,name,sex,sire,dam,available
M1,Inca,M,,,
F1,,F,,F2,
F2,,F,,F3,
F3,,F,,F4,
F4,,F,,F5,
F5,,F,,F6,
F6,,F,,F7,
F7,,F,,F8,
F8,,F,,F9,
F9,,F,,F10,
F10,,F,,F11,
F11,,F,,F12,
F12,,F,,F13,
F13,,F,M1,,
