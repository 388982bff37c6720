# An invented chapel with common defects.
# Meters on a national grid, with Z up.

o nave
v 84930.00 447570.00 1.50
v 84936.00 447570.00 1.50
v 84942.00 447570.00 1.50
v 84948.00 447570.00 1.50
v 84951.00 447569.00 1.50
v 84953.00 447566.50 1.50
v 84953.00 447563.50 1.50
v 84951.00 447561.00 1.50
v 84948.00 447560.00 1.50
v 84942.00 447560.00 1.50
v 84936.00 447560.00 1.50
v 84930.00 447560.00 1.50
v 84936.00 447560.00 8.50
v 84930.00 447560.00 8.50
v 84942.00 447560.00 8.50
v 84948.00 447560.00 8.50
v 84951.00 447561.00 8.50
v 84953.00 447563.50 8.50
v 84953.00 447566.50 8.50
v 84951.00 447569.00 8.50
v 84948.00 447570.00 8.50
v 84942.00 447570.00 8.50
v 84936.00 447570.00 8.50
v 84930.00 447570.00 8.50
v 84930.00 447565.00 14.50
v 84936.00 447565.00 14.50
v 84948.00 447565.00 14.50
v 84942.00 447565.00 14.50
g nave_floor
f 1 2 3 4 5 6 7 8 9 10 11 12
g nave_walls
f 12 11 13 14
f 11 10 15 13
f 15 16 9 10
f 9 8 17 16
f 8 7 18 17
f 7 6 19 18
f 6 5 20 19
f 5 4 21 20
f 4 3 22 21
f 3 2 23 22
f 2 1 24 23
f 1 12 14 25 24
g nave_roof
f 14 13 26 25
f 15 16 27 28
f 21 22 28 27
f 22 23 26 28
f 23 24 25 26
f 16 17 27
f 17 18 27
f 18 19 27
f 19 20 27
f 20 21 27

o tower
v 84924.00 447568.00 1.50
v 84930.00 447568.00 1.50
v 84930.00 447562.00 1.50
v 84924.00 447562.00 1.50
v 84930.00 447562.00 15.50
v 84924.00 447562.00 15.50
v 84930.00 447568.00 15.50
v 84924.00 447568.00 15.50
v 84930.50 447561.50 16.50
v 84923.50 447561.50 16.50
v 84930.50 447568.50 16.50
v 84923.50 447568.50 16.50
v 84930.50 447561.50 19.50
v 84923.50 447561.50 19.50
v 84930.50 447568.50 19.50
v 84923.50 447568.50 19.50
f 29 30 31 32
f 32 31 33 34
f 31 30 35 33
f 30 29 36 35
f 29 32 34 36
f 34 33 37 38
f 33 35 39 37
f 35 36 40 39
f 36 34 38 40
f 38 37 41 42
f 37 39 43 41
f 39 40 44 43
f 40 38 42 44

o spire
v 84923.50 447561.50 19.50
v 84930.50 447561.50 19.50
v 84929.00 447563.00 21.50
v 84925.00 447563.00 21.50
v 84930.50 447568.50 19.50
v 84929.00 447567.00 21.50
v 84923.50 447568.50 19.50
v 84925.00 447567.00 21.50
v 84927.00 447565.00 30.50
f 45 46 47 48
f 46 49 50 47
f 49 51 52 50
f 51 45 48 52
f 48 47 53
f 47 50 53
f 50 52 53
f 52 48 53

o porch
v 84931.00 447556.00 1.50
v 84935.00 447556.00 1.50
v 84935.00 447556.00 4.50
v 84933.00 447556.00 6.50
v 84931.00 447556.00 4.50
v 84931.00 447560.00 4.50
v 84933.00 447560.00 6.50
v 84935.00 447560.00 4.50
v 84935.00 447560.00 1.50
v 84931.00 447560.00 1.50
f 54 55 56 57 58
f 59 60 61 62 63
f 63 62 55 54
f 62 61 56 55
f 61 60 57 56
f 60 59 58 57
f 59 63 54 58

o vestry
v 84937.00 447557.00 1.50
v 84941.00 447557.00 1.50
v 84941.00 447557.00 4.50
v 84937.00 447557.00 4.50
v 84937.00 447560.00 6.50
v 84941.00 447560.00 6.50
v 84941.00 447560.00 1.50
v 84937.00 447560.00 1.50
v 84937.00 447555.00 4.50
v 84941.00 447555.00 4.50
f 64 65 66 67
f 68 69 70 71
f 71 70 65 64
f 70 69 66 65
f 69 68 67 66
f 68 71 64 67
g vestry_canopy
f 67 72 73 66
