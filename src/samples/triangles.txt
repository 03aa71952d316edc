# A made-up sheet. Which of R3's triangles is used first depends on a door in R0.
units m
tolerance 0.020
room R0
wall A 4.857 left
wall B 4.725 left
wall C 3.867 left
wall D 0.980 right
wall E 0.990 left
wall F 3.745 left
diagonal C A 6.776
diagonal A C 6.776
door d1 on A at 3.254 width 0.664
door d4 on B at ? width 0.878
door d5 on B at 3.656 width 0.694 thickness 0.400
room R1
wall A 5.370 right
wall B ? right
wall C 5.370 right
wall D ? right
diagonal C A 6.645
door d2 on D at 0.941 width 0.790
door d6 on A at 4.724 width 0.647
door d7 on A at ? width 0.724
room R2
wall A 0.720 left
wall B ? right
wall C 4.140 right
wall D ? right
wall E 4.857 right
wall F 3.797 right
door d1 on C at ? width 0.664 thickness 0.143
door d2 on D at 2.942 width 0.790 thickness 0.101
door d3 on D at 1.324 width 0.845
room R3
wall A ? left
wall B ? right
wall C ? right
wall D ? left
wall E ? right
wall F 3.290 right
wall G 0.296 left
wall H ? right
wall I ? right
wall J 5.270 right
diagonal F B 4.445
diagonal G D 4.290
diagonal D G 4.291
diagonal I G 1.277
diagonal D F 0.999
diagonal D A 4.601
door d4 on F at 1.690 width 0.878 thickness 0.101
door d5 on H at 0.170 width 0.694 thickness 0.397
door d6 on A at 0.400 width 0.647 thickness 0.362
door d7 on C at 1.147 width 0.724 thickness 0.168
