# Two bands that grow together, a round of each in turn, so that their overlaps form chevrons.
circumference 32cm
division C10
thread 0.8mm
wrap #f3e9d2
guides #b08d3c

band indigo
  shape pentagon
  around 10-way
  toward 4-way
  start 10mm
  colors #0b2545*4 #1f5c99*4 #6aaed6*4 white*2 #0b2545*2

band coral
  shape triangle
  around 6-way
  toward 10-way
  start 4mm
  colors #8c1c13*4 #d1495b*4 #f79d84*4 white*2 #8c1c13*2
  together

band seeds
  shape diamond
  around 4-way
  rounds 4
  colors #f2c14e*3 #8a5a14
