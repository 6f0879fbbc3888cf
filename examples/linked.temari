# Squares that grow past the 4-way points and link with their neighbors. The triangles are stitched
# afterward, and slipped under them.
circumference 28cm
division C8
wrap #5c1220
guides #d9b44a

band squares
  shape square
  around 8-way
  toward 4-way
  start 30mm
  rounds 8
  limit 6-way
  colors #1d3557 #2a6f97*2 #61a5c2*2 #bfe0ee ivory*2
  weave squares

band triangles
  shape triangle
  around 6-way
  toward 8-way
  start 14mm
  rounds 9
  colors ivory #f6c453*3 #e8892b*4 ivory
  under squares

band eyes
  shape octagon
  around 8-way
  start 4mm
  rounds 10
  colors #1d3557*2 #2a6f97*2 #61a5c2*2 #bfe0ee*2 ivory*2
