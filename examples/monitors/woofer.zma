* Simulated, not measured.
* Hz ohms degrees
20.0 7.41 29.5
21.8 7.74 31.9
23.8 8.16 34.3
25.9 8.70 36.8
28.3 9.41 39.3
30.8 10.39 41.6
33.6 11.75 43.6
36.6 13.72 44.6
39.9 16.72 43.9
43.5 21.41 39.3
47.4 28.20 26.8
51.7 33.10 2.6
56.4 28.81 -22.6
61.5 21.68 -36.2
67.0 16.66 -41.1
73.0 13.49 -41.5
79.6 11.43 -39.9
86.8 10.05 -37.2
94.6 9.08 -34.0
103.2 8.39 -30.7
112.5 7.89 -27.3
122.6 7.52 -24.0
133.7 7.25 -20.9
145.7 7.05 -17.9
158.9 6.90 -15.0
173.2 6.80 -12.3
188.8 6.73 -9.7
205.8 6.69 -7.3
224.4 6.67 -5.0
244.6 6.67 -2.8
266.7 6.68 -0.8
290.8 6.71 1.2
317.0 6.75 3.1
345.6 6.81 4.9
376.7 6.88 6.7
410.7 6.95 8.4
447.7 7.04 10.0
488.1 7.14 11.6
532.1 7.25 13.2
580.1 7.37 14.7
632.5 7.50 16.2
689.5 7.64 17.7
751.7 7.80 19.2
819.5 7.97 20.6
893.4 8.15 22.0
973.9 8.35 23.4
1061.8 8.56 24.8
1157.5 8.79 26.2
1261.9 9.04 27.5
1375.7 9.31 28.8
1499.8 9.60 30.2
1635.0 9.91 31.5
1782.5 10.24 32.7
1943.3 10.60 34.0
2118.5 10.98 35.2
2309.6 11.40 36.4
2517.9 11.84 37.6
2744.9 12.32 38.8
2992.5 12.83 39.9
3262.3 13.38 41.0
3556.6 13.96 42.1
3877.3 14.59 43.2
4227.0 15.26 44.2
4608.2 15.98 45.1
5023.8 16.75 46.1
5476.8 17.57 47.0
5970.8 18.45 47.9
6509.2 19.39 48.7
7096.3 20.40 49.6
7736.2 21.47 50.3
8433.9 22.61 51.1
9194.5 23.83 51.8
10023.7 25.13 52.5
10927.7 26.52 53.2
11913.2 28.00 53.8
12987.6 29.58 54.4
14158.9 31.26 54.9
15435.8 33.05 55.5
16827.9 34.96 56.0
18345.5 37.00 56.5
20000.0 39.17 57.0
