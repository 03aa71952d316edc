# Door d3 is about 77.5 wide, and its width is wrong on both sides.
units inches
tolerance 2.500
room R0
wall A 450.000 left
wall B 803.750 left
wall C 450.000 left
wall D 803.750 left
diagonal C A 921.250
diagonal D B 921.250
door d1 on B at 610.000 width 111.250
door d2 on D at 150.000 width 108.750 thickness 12.500
door d3 on C at 216.250 width 93.500 thickness 20.000
room R1
wall A 646.250 right
wall B 452.500 right
wall C 710.000 right
wall D 103.750 left
wall E 93.750 right
wall F 332.500 right
wall G 157.500 left
wall H 17.500 right
door d2 on C at 150.000 width 108.750 thickness 12.500
door d4 on B at 211.250 width 77.500 thickness 20.000
room R2
wall A 45.000 left
wall B 438.750 left
wall C 450.000 left
wall D 543.750 left
wall E 403.750 left
wall F 105.000 right
door d3 on E at 157.500 width 97.500 thickness 20.000
door d5 on D at 22.500 width 98.750 thickness 12.500
room R3
wall A 543.750 right
wall B 452.500 right
wall C 543.750 right
wall D 452.500 right
door d4 on D at 165.000 width 77.500
door d5 on C at 22.500 width 98.750
