units cm
height 250

room Hall
  wall A 400 right
  wall B 300 right
  wall C ?   right
  wall D 300 right
  door kitchen on B at 20 width 90 thickness 10 height 210

room Kitchen
  wall A 412 right
  wall B 305 right
  wall C 421 right   # This was really 412.
  wall D 305 right
  door kitchen on D at 195 width 90
  window sink on B at 100 width 100 height 120
