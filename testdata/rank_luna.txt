Sires for Luna (H16), by how inbred the cria would be.
Her ancestry: 14 of 14 known, back to her great-grandparents.

Well recorded: three full generations are known on both sides.
#  Sire          Inbreeding  Verdict              Ancestry  Shared ancestors
1  Zephyr (R15)       0.00%  unrelated on record  14 of 14  none on record
2  Moss (H21)         3.12%  related              14 of 14  Apollo (H09), Daisy (H12), Inca (H01) and 3 more
3  Jasper (H20)       6.25%  CLOSE                14 of 14  Apollo (H09), Daisy (H12), Inca (H01) and 3 more
4  Comet (H19)       12.50%  VERY CLOSE           14 of 14  Atlas (H13), Apollo (H09), Clover (H10) and 4 more
5  Orion (H17)       25.00%  VERY CLOSE           14 of 14  Atlas (H13), Bella (H14), Apollo (H09) and 11 more

Thin ancestry, his or hers: the true figure may be higher.
#  Sire              Inbreeding  Verdict     Ancestry  Shared ancestors
1  Rowan (R13)          unknown  CAN'T TELL   6 of 14  none on record
2  Flint (H22)   at least 6.25%  CLOSE       10 of 14  Clover (H10), Condor (H03), Misti (H04)
3  Atlas (H13)  at least 25.00%  VERY CLOSE   6 of 14  Atlas (H13), Apollo (H09), Clover (H10) and 4 more

Unknown parent: not ranked, as any of these may be her close relative.
#  Sire         Inbreeding  Verdict     Ancestry  Shared ancestors
-  Rusty (H24)     unknown  CAN'T TELL   7 of 14  none on record
-  Ghost (H23)     unknown  CAN'T TELL   0 of 14  none on record
