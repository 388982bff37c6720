# An invented town house. Each group of
# faces has its own points, and the
# upper roof is 0.4 mm too high.

o town_house

g ground
v 691230.0000 5334989.0000 519.0000
v 691242.0000 5334989.0000 519.0000
v 691242.0000 5334980.0000 519.0000
v 691230.0000 5334980.0000 519.0000
f 1 2 3 4

g walls
v 691230.0000 5334980.0000 519.0000
v 691242.0000 5334980.0000 519.0000
v 691242.0000 5334980.0000 528.0000
v 691230.0000 5334980.0000 528.0000
v 691242.0000 5334989.0000 519.0000
v 691242.0000 5334989.0000 528.0000
v 691230.0000 5334989.0000 519.0000
v 691230.0000 5334989.0000 528.0000
f 5 6 7 8
f 6 9 10 7
f 9 11 12 10
f 11 5 8 12

g lower_roof
v 691230.0000 5334980.0000 528.0000
v 691242.0000 5334980.0000 528.0000
v 691241.0000 5334981.0000 531.0000
v 691231.0000 5334981.0000 531.0000
v 691242.0000 5334989.0000 528.0000
v 691241.0000 5334988.0000 531.0000
v 691230.0000 5334989.0000 528.0000
v 691231.0000 5334988.0000 531.0000
f 13 14 15 16
f 14 17 18 15
f 17 19 20 18
f 19 13 16 20

g upper_roof
v 691231.0000 5334981.0000 531.0004
v 691241.0000 5334981.0000 531.0004
v 691238.0000 5334984.5000 532.5004
v 691234.0000 5334984.5000 532.5004
v 691241.0000 5334988.0000 531.0004
v 691231.0000 5334988.0000 531.0004
f 21 22 23 24
f 22 25 23
f 25 26 24 23
f 26 21 24
