units cm
tolerance 2.0
room R0
wall A ? right
wall B ? right
wall C 489.6 right
wall D ? right
wall E 122.8 left
wall F 52.8 right
diagonal E C 519.9
door d2 on B at 131.4 width 74.2 thickness 18.3
door d3 on A at ? width 83.5
door d7 on C at 127.6 width ? thickness 16.3
room R1
wall A 410.9 left
wall B 775.4 left
wall C 411.9 left
wall D 775.4 left
door d1 on C at 196.1 width 70.1
door d5 on D at 495.0 width 81.8
door d8 on D at 113.2 width 64.6 thickness 16.8
door d15 on C at 66.6 width 65.9 thickness 11.2
door d21 on B at 14.8 width 63.7
room R2
wall A 508.6 left
wall B ? left
wall C 268.8 left
wall D ? right
wall E 239.8 left
wall F 453.2 left
diagonal D A 988.4
door d2 on E at 141.4 width 72.2
door d3 on D at 263.5 width 84.5 thickness 9.0
door d4 on B at 838.7 width 69.3
door d9 on F at ? width 78.0 thickness 15.3
door d13 on A at 363.4 width 82.0 thickness 19.0
room R3
wall A 192.0 left
wall B ? right
wall C 44.3 left
wall D 210.6 left
wall E 51.4 right
wall F 64.8 left
wall G 184.9 left
wall H ? left
door d5 on H at 199.6 width 82.8 thickness 16.8
door d6 on H at 134.8 width 68.3
door d10 on A at 123.3 width 61.1 thickness 19.3
door d11 on D at 35.9 width 73.5 thickness 11.8
room R4
wall A 88.6 left
wall B ? right
wall C 375.7 right
wall D 595.2 right
wall E 249.1 left
wall F 364.9 right
wall G ? right
wall H 883.0 right
door d7 on H at 278.2 width 83.8
door d8 on D at 297.9 width 62.6 thickness 16.8
door d9 on H at 675.6 width 80.0
door d10 on E at 123.3 width 61.1 thickness 19.3
door d11 on F at 123.4 width ?
door d16 on D at 60.7 width 82.9 thickness 16.8
door d17 on C at 113.0 width 86.4
room R5
wall A 63.5 right
wall B 516.3 right
wall C 462.4 right
wall D 602.9 right
wall E 398.9 right
wall F 85.6 left
door d14 on B at 408.1 width 68.7 thickness 14.1
door d18 on E at 0.0 width 84.7 thickness 13.1
room R6
wall A ? left
wall B ? left
wall C ? left
wall D ? left
diagonal A C 718.1
door d13 on D at 62.2 width 84.0
door d14 on B at 491.7 width 70.7 thickness 16.1
door d19 on A at 97.8 width 77.7 thickness 11.1
room R7
wall A ? right
wall B ? right
wall C ? left
wall D ? right
wall E ? right
wall F 433.9 right
diagonal E A 887.7
door d15 on E at 432.7 width 64.9
door d16 on F at 29.9 width 83.9 thickness 17.8
door d20 on F at 194.5 width 80.0 thickness 17.8
door d22 on E at 1.2 width 80.4
door d23 on A at 277.2 width 70.9 thickness 16.0
room R8
wall A 608.9 left
wall B 277.7 left
wall C ? right
wall D 57.1 left
wall E 549.1 left
wall F 335.8 left
door d24 on A at 302.1 width 86.5 thickness 12.5
room R9
wall A 866.3 right
wall B 376.2 right
wall C 865.3 right
wall D 377.2 right
diagonal B D 945.5
diagonal B D ?
diagonal B D 945.5
door d17 on D at 174.3 width 87.4 thickness 21.0
door d18 on A at 782.6 width 83.7
door d19 on A at 96.8 width 77.7
door d20 on C at 787.3 width 80.0
door d25 on C at 340.6 width ?
room R10
wall A 430.3 left
wall B 774.4 left
wall C 407.1 left
wall D 56.0 right
wall E 23.2 left
wall F 719.4 left
diagonal D A 775.7
door d21 on B at 696.9 width 61.7 thickness 17.4
door d22 on A at ? width 82.4 thickness 11.2
room R11
wall A ? left
wall B ? left
wall C ? left
wall D ? left
diagonal C A 794.9
door d23 on A at 279.2 width 70.9
door d24 on B at 222.3 width ? thickness 11.5
door d25 on D at 338.6 width 67.7 thickness 16.8
door d26 on C at ? width 69.3

