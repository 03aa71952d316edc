# A made-up sheet. R1 overlaps R2, unless the triangle in R4 is the one that fills in their loop.
units cm
tolerance 2.0
room R0
wall A 16.2 right
wall B 40.4 left
wall C 541.9 left
wall D ? left
wall E 558.1 left
wall F 327.6 left
diagonal A C 43.5
door d6 on C at 232.4 width 74.8
door d9 on D at 47.8 width 79.2 thickness 10.7
room R1
wall A ? left
wall B ? left
wall C 644.6 left
wall D 192.5 left
wall E ? right
wall F ? left
diagonal A E 121.6
diagonal B D 683.5
door d1 on D at 75.2 width 62.2
door d3 on C at ? width ? thickness 13.7
door d7 on B at 0.0 width 74.6 thickness 10.6
door d10 on A at 237.5 width 67.4 thickness 19.6
room R2
wall A 126.0 right
wall B 376.2 right
wall C ? left
wall D 84.8 right
wall E 482.7 right
wall F 494.8 right
wall G 432.1 right
wall H 33.8 left
door d2 on E at 310.7 width 74.6
door d4 on F at 385.0 width 80.7
door d8 on E at 187.0 width 81.1
room R3
wall A 488.0 left
wall B 45.8 right
wall C 156.6 left
wall D 415.2 left
wall E 644.5 left
wall F 461.0 left
diagonal E B 486.9
door d3 on A at ? width 80.1 thickness 13.7
door d4 on D at 303.4 width 80.7 thickness 10.6
door d5 on C at 24.3 width 73.7
room R4
wall A 187.2 left
wall B 477.4 left
wall C 28.1 right
wall D 80.7 left
wall E ? left
wall F 60.6 right
wall G 39.6 left
wall H ? left
wall I 47.6 right
wall J 13.5 left
diagonal F J 544.7
door d6 on B at 234.7 width 75.1 thickness 15.1
door d7 on A at ? width 74.6
door d8 on H at 231.8 width ? thickness 11.9
room R5
wall A ? right
wall B 36.5 left
wall C ? left
wall D 644.6 left
wall E ? left
wall F 608.8 left
diagonal B F 612.2
door d9 on E at 241.0 width 79.2
door d10 on F at 223.2 width 67.4 thickness 19.6
