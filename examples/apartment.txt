# A small apartment, with two slips in it.
units cm
tolerance 1

room Hall
  wall A 150 right
  wall B 540 right
  wall C 150 right
  wall D 540.5 right
  door front   on C at 30  width 90
  door living  on D at 250 width 90 thickness 12
  door kitchen on B at 60  width 80 thickness 10
  door bath    on B at 400 width 70 thickness 10
  door bedroom on A at 35  width 80 thickness 12

room Living room
  wall A 465 right
  wall B 540 right
  wall C 310 right
  wall D 140 right     # the turn was really to the left
  wall E ?   right
  wall F 400 right
  door living on B at 200 width 90

room Kitchen
  wall A 412 right
  wall B 305 right
  wall C 421 right     # really 412
  wall D 305 right
  door kitchen on D at 165 width 80

room Bath
  wall A ? right
  wall B 225 right
  wall C ? right
  wall D 225 right
  diagonal A C 343.8
  door bath on D at 70 width 70

room Bedroom
  wall A 420 right
  wall B 330 right
  wall C 420 right
  wall D 330 right
  door bedroom on C at 35 width 80
