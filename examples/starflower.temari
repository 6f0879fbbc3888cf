# Three bands on a C10 ball, each stitched over the one before.
circumference 30cm
division C10
thread 0.7mm
wrap #14213d
guides goldenrod

band leaves
  shape triangle
  around 6-way
  toward 10-way
  start 7mm
  colors #2d6a4f*3 #52b788*3 #b7e4c7*2 ivory

band petals
  shape pentagon
  around 10-way
  toward 4-way
  start 13mm
  colors ivory*2 #f9c5d1*3 #ec7696*3 #b5174b*4

band hearts
  shape pentagon
  around 10-way
  toward 6-way
  start 9mm
  rounds 6
  colors #e9a820*2 #f7d774*2 ivory*2
