x,y
23.00,0.00
22.79,3.00
22.15,5.93
21.11,8.74
19.69,11.37
17.94,13.77
15.90,15.90
13.61,17.74
11.12,19.26
8.47,20.45
5.71,21.31
2.87,21.83
0.00,22.00
-2.87,21.83
-5.71,21.31
-8.47,20.45
-11.12,19.26
-13.61,17.74
-15.90,15.90
-17.94,13.77
-19.69,11.37
-21.11,8.74
-22.15,5.93
-22.79,3.00
-23.00,0.00
-22.79,-3.00
-22.15,-5.93
-21.11,-8.74
-19.69,-11.37
-17.94,-13.77
-15.90,-15.90
-13.61,-17.74
-11.12,-19.26
-8.47,-20.45
-5.71,-21.31
-2.87,-21.83
0.00,-22.00
2.87,-21.83
5.71,-21.31
8.47,-20.45
11.12,-19.26
13.61,-17.74
15.90,-15.90
17.94,-13.77
19.69,-11.37
21.11,-8.74
22.15,-5.93
22.79,-3.00
