id,sex,sire,dam,notes
1,F,,,bought in 2019
2,M,,,"
3,M,,,"
