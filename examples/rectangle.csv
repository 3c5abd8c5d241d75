x,y
26.00,0.00
26.22,2.16
26.40,4.35
26.46,6.57
26.28,8.80
25.68,10.94
24.55,12.89
22.85,14.52
20.72,15.77
18.35,16.66
15.91,17.27
13.54,17.67
11.29,17.93
9.18,18.11
7.19,18.23
5.30,18.31
3.49,18.38
1.73,18.44
0.00,18.50
-1.73,18.56
-3.49,18.61
-5.30,18.66
-7.19,18.70
-9.18,18.70
-11.29,18.66
-13.54,18.54
-15.91,18.27
-18.35,17.78
-20.72,16.98
-22.85,15.76
-24.55,14.08
-25.68,12.01
-26.28,9.68
-26.46,7.25
-26.40,4.80
-26.22,2.39
-26.00,0.00
-25.77,-2.27
-25.50,-4.58
-25.12,-6.91
-24.50,-9.24
-23.54,-11.48
-22.16,-13.48
-20.38,-15.14
-18.30,-16.37
-16.10,-17.22
-13.91,-17.77
-11.81,-18.10
-9.83,-18.30
-7.98,-18.40
-6.25,-18.46
-4.61,-18.49
-3.03,-18.50
-1.51,-18.50
0.00,-18.50
1.51,-18.50
3.03,-18.50
4.61,-18.49
6.25,-18.46
7.98,-18.40
9.83,-18.30
11.81,-18.10
13.91,-17.77
16.10,-17.22
18.30,-16.37
20.38,-15.14
22.16,-13.48
23.54,-11.48
24.50,-9.24
25.12,-6.91
25.50,-4.58
25.77,-2.27
