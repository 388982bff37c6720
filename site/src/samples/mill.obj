# An invented mill that only looks sound.

o shed
v 383400.00 398100.00 42.00
v 383424.00 398100.00 42.00
v 383424.00 398100.00 50.00
v 383418.00 398100.00 47.00
v 383418.00 398100.00 50.00
v 383412.00 398100.00 47.00
v 383412.00 398100.00 50.00
v 383406.00 398100.00 47.00
v 383406.00 398100.00 50.00
v 383400.00 398100.00 47.00
v 383400.00 398114.00 47.00
v 383406.00 398114.00 50.00
v 383406.00 398114.00 47.00
v 383412.00 398114.00 50.00
v 383412.00 398114.00 47.00
v 383418.00 398114.00 50.00
v 383418.00 398114.00 47.00
v 383424.00 398114.00 50.00
v 383424.00 398114.00 42.00
v 383400.00 398114.00 42.00
v 383424.00 398106.00 50.00
g shed_gables
f 1 2 3 4 5 6 7 8 9 10
f 11 12 13 14 15 16 17 18 19 20
g shed_sides
f 20 19 2 1
f 19 18 21 3 2
f 18 17 4 3
f 17 16 5 4
f 16 15 6 5
f 15 14 7 6
f 14 13 8 7
f 13 12 9 8
f 12 11 10 9
f 11 20 1 10

o chimney
v 383395.20 398108.40 42.00
v 383396.80 398108.40 42.00
v 383397.60 398109.20 42.00
v 383397.60 398110.80 42.00
v 383396.80 398111.60 42.00
v 383395.20 398111.60 42.00
v 383394.40 398110.80 42.00
v 383394.40 398109.20 42.00
v 383395.20 398109.60 63.00
v 383395.20 398110.40 63.00
v 383395.60 398110.80 63.00
v 383396.40 398110.80 63.00
v 383396.80 398110.40 63.00
v 383396.80 398109.60 63.00
v 383396.40 398109.20 63.00
v 383395.60 398109.20 63.00
f 22 23 24 25 26 27 28 29
f 30 31 32 33 34 35 36 37
f 37 36 23 22
f 36 35 24 23
f 35 34 25 24
f 34 33 26 25
f 33 32 27 26
f 32 31 28 27
f 31 30 29 28
f 30 37 22 29

o office
v 383393.00 398105.00 42.00
v 383398.00 398105.00 42.00
v 383398.00 398100.00 42.00
v 383393.00 398100.00 42.00
v 383398.00 398100.00 45.00
v 383393.00 398100.00 45.00
v 383398.00 398105.00 45.00
v 383393.00 398105.00 45.00
v 383395.50 398102.50 48.00
f 38 39 40 41
f 41 40 42 43
f 40 39 44 42
f 39 38 45 44
f 38 41 43 45
f 43 42 46
f 42 44 46
f 44 45 46
f 45 43 46
f 43 42 46
f 44 45 99
