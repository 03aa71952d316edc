units inches
tolerance 2.500
room R0
wall A ? left
wall B ? left
wall C ? left
wall D ? left
diagonal B D 854.000
diagonal A C 852.750
diagonal C A ?
diagonal A C 855.250
diagonal C A 855.250
diagonal D B 854.000
diagonal B D 855.250
door d1 on A at 463.250 width 84.500
door d2 on D at 119.500 width 93.000 thickness 16.125
door d16 on A at 168.500 width 103.125 thickness 23.000
door d26 on C at 341.875 width 84.875 thickness 21.625
room R1
wall A 498.875 left
wall B 605.875 left
wall C 496.375 left
wall D 604.625 left
door d2 on B at 276.500 width 91.750 thickness 14.875
door d3 on A at 347.000 width 111.375 thickness 23.000
door d6 on C at 100.625 width 101.875 thickness 15.750
door d12 on D at 38.000 width 107.875 thickness 15.625
room R2
wall A ? right
wall B ? right
wall C ? right
wall D ? right
diagonal C A 673.000
door d3 on A at 323.125 width 110.125 thickness 20.500
door d4 on B at 200.000 width 105.250
door d9 on C at 0.000 width 82.000 thickness 14.375
door d11 on D at 33.875 width 93.000 thickness 17.500
door d17 on B at 33.875 width 108.875
room R3
wall A 520.375 left
wall B 720.000 left
wall C 521.625 left
wall D 721.250 left
diagonal B D 891.375
door d5 on A at 1.250 width 97.000
door d7 on C at 103.250 width 98.125 thickness 15.625
door d13 on B at 117.375 width 87.250
room R4
wall A 445.125 left
wall B 497.625 left
wall C 423.875 left
wall D 104.500 right
wall E 65.625 left
wall F 313.000 left
wall G 40.625 right
wall H 80.125 left
door d6 on F at 188.125 width 103.125
door d7 on C at 320.250 width 99.375 thickness 13.125
door d8 on B at 341.500 width 104.375
door d28 on A at 272.125 width 91.000
room R5
wall A 100.125 right
wall B 71.375 left
wall C 484.750 left
wall D ? left
wall E ? left
wall F ? left
diagonal B D 490.000
diagonal F B 513.875
door d9 on E at 0.000 width 82.000
door d10 on C at 223.500 width 80.000
door d19 on D at 397.375 width 90.500
door d23 on F at ? width 77.875 thickness 17.500
room R6
wall A 578.250 right
wall B 362.375 right
wall C 146.750 left
wall D 116.625 right
wall E ? right
wall F 464.000 right
wall G ? left
wall H 15.000 right
diagonal F C 751.375
diagonal E H 634.125
door d11 on B at 205.625 width 91.750
door d14 on G at 61.125 width 76.000 thickness 35.500
door d24 on E at 383.750 width 83.750 thickness 16.250
room R7
wall A 569.125 right
wall B 720.000 right
wall C 569.125 right
wall D 720.000 right
diagonal D B 917.500
door d12 on C at 0.000 width 107.875 thickness 13.125
door d13 on B at 117.375 width 87.250 thickness 20.375
door d14 on D at 584.125 width 76.000 thickness 35.500
door d15 on C at 456.000 width ?
room R8
wall A 25.000 left
wall B 261.000 left
wall C 349.750 left
wall D 284.375 left
wall E 327.250 left
wall F 20.875 right
door d16 on D at 119.125 width 105.625
door d17 on E at 28.000 width 107.625 thickness 16.375
door d20 on B at 62.250 width 103.125 thickness 15.500
door d21 on C at 80.250 width 107.250
room R9
wall A 307.000 left
wall B 366.500 right
wall C 288.000 right
wall D ? right
wall E 483.750 right
wall F 144.250 left
wall G 108.750 right
wall H 413.000 right
door d19 on H at 254.375 width 91.750 thickness 13.875
door d20 on A at 86.875 width 105.625
door d21 on B at 94.500 width 109.750 thickness 20.125
door d22 on C at 0.000 width 93.375
room R10
wall A 169.125 left
wall B 96.500 right
wall C 574.125 right
wall D 426.000 right
wall E 739.500 right
wall F 332.000 right
door d23 on F at 54.625 width 76.625 thickness 16.250
door d24 on E at 126.500 width 81.250 thickness 15.000
door d25 on C at 376.250 width 91.375
room R11
wall A 621.875 right
wall B ? right
wall C 14.125 left
wall D ? right
wall E ? right
wall F 461.375 right
wall G 77.000 left
wall H 135.375 right
diagonal G D 805.375
diagonal E B 598.125
door d26 on A at 261.125 width 83.625
door d28 on B at 423.750 width 91.000 thickness 16.125
door d29 on A at 17.125 width 84.000

