OFF
# An invented block with nothing wrong.
20 20 40

0.0 0.0 0.0
30.0 0.0 0.0
30.0 24.0 0.0
0.0 24.0 0.0
0.0 0.0 8.0
30.0 0.0 8.0
30.0 24.0 8.0
0.0 24.0 8.0
3.5 3.5 11.0
26.5 3.5 11.0
26.5 20.5 11.0
3.5 20.5 11.0
7.0 7.0 8.0
23.0 7.0 8.0
23.0 17.0 8.0
7.0 17.0 8.0
7.0 7.0 0.0
23.0 7.0 0.0
23.0 17.0 0.0
7.0 17.0 0.0

4 0 1 5 4
4 1 2 6 5
4 2 3 7 6
4 3 0 4 7
4 4 5 9 8
4 5 6 10 9
4 6 7 11 10
4 7 4 8 11
4 8 9 13 12
4 9 10 14 13
4 10 11 15 14
4 11 8 12 15
4 12 13 17 16
4 13 14 18 17
4 14 15 19 18
4 15 12 16 19
4 16 17 1 0
4 17 18 2 1
4 18 19 3 2
4 19 16 0 3
