* Simulated, not measured.
* Hz dB degrees
20.0 70.46 149.3
21.8 71.95 146.2
23.8 73.42 142.8
25.9 74.89 139.0
28.3 76.32 134.7
30.8 77.73 130.0
33.6 79.08 124.7
36.6 80.37 118.9
39.9 81.58 112.6
43.5 82.68 105.8
47.4 83.66 98.7
51.7 84.50 91.4
56.4 85.20 84.1
61.5 85.75 76.9
67.0 86.18 70.1
73.0 86.51 63.8
79.6 86.75 57.9
86.8 86.92 52.6
94.6 87.05 47.9
103.2 87.15 43.6
112.5 87.22 39.8
122.6 87.29 36.3
133.7 87.34 33.2
145.7 87.40 30.5
158.9 87.46 28.0
173.2 87.53 25.7
188.8 87.60 23.5
205.8 87.68 21.6
224.4 87.77 19.7
244.6 87.88 17.9
266.7 87.99 16.2
290.8 88.11 14.4
317.0 88.25 12.6
345.6 88.39 10.8
376.7 88.54 8.9
410.7 88.70 6.8
447.7 88.85 4.6
488.1 89.00 2.2
532.1 89.13 -0.5
580.1 89.24 -3.4
632.5 89.30 -6.7
689.5 89.25 -10.1
751.7 89.03 -13.0
819.5 88.73 -13.5
893.4 88.95 -12.1
973.9 89.59 -13.7
1061.8 90.11 -17.7
1157.5 90.47 -22.5
1261.9 90.74 -27.6
1375.7 90.97 -32.9
1499.8 91.19 -38.5
1635.0 91.41 -44.4
1782.5 91.63 -50.7
1943.3 91.89 -57.5
2118.5 92.18 -64.7
2309.6 92.53 -72.5
2517.9 93.01 -80.9
2744.9 93.76 -90.3
2992.5 95.11 -102.7
3262.3 96.67 -127.7
3556.6 95.54 -158.1
3877.3 93.79 -177.2
4227.0 92.49 165.6
4608.2 91.25 147.7
5023.8 89.88 129.2
5476.8 88.37 110.6
5970.8 86.76 92.0
6509.2 85.09 73.4
7096.3 83.40 54.6
7736.2 81.71 35.4
8433.9 80.03 15.6
9194.5 78.36 -5.2
10023.7 76.72 -27.2
10927.7 75.09 -50.5
11913.2 73.48 -75.3
12987.6 71.88 -102.0
14158.9 70.30 -130.7
15435.8 68.73 -161.7
16827.9 67.17 164.8
18345.5 65.62 128.6
20000.0 64.08 89.3
