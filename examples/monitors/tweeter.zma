* Simulated, not measured.
* Hz ohms degrees
20.0 5.41 1.3
21.8 5.41 1.4
23.8 5.41 1.5
25.9 5.42 1.7
28.3 5.42 1.8
30.8 5.42 2.0
33.6 5.42 2.1
36.6 5.42 2.3
39.9 5.43 2.5
43.5 5.43 2.8
47.4 5.43 3.0
51.7 5.44 3.3
56.4 5.44 3.5
61.5 5.45 3.8
67.0 5.45 4.2
73.0 5.46 4.5
79.6 5.47 4.9
86.8 5.48 5.4
94.6 5.49 5.8
103.2 5.50 6.3
112.5 5.52 6.9
122.6 5.53 7.5
133.7 5.55 8.1
145.7 5.58 8.8
158.9 5.61 9.6
173.2 5.65 10.4
188.8 5.69 11.3
205.8 5.74 12.3
224.4 5.80 13.3
244.6 5.88 14.5
266.7 5.97 15.7
290.8 6.08 17.0
317.0 6.22 18.4
345.6 6.39 19.8
376.7 6.61 21.3
410.7 6.89 22.7
447.7 7.24 24.1
488.1 7.71 25.3
532.1 8.31 26.0
580.1 9.10 26.0
632.5 10.12 24.6
689.5 11.35 21.1
751.7 12.62 14.8
819.5 13.46 5.6
893.4 13.33 -4.7
973.9 12.33 -13.4
1061.8 11.00 -19.0
1157.5 9.78 -21.7
1261.9 8.80 -22.4
1375.7 8.05 -21.9
1499.8 7.49 -20.5
1635.0 7.08 -18.9
1782.5 6.76 -17.0
1943.3 6.53 -15.0
2118.5 6.35 -13.1
2309.6 6.22 -11.3
2517.9 6.12 -9.5
2744.9 6.04 -7.7
2992.5 5.99 -6.1
3262.3 5.96 -4.5
3556.6 5.94 -3.0
3877.3 5.93 -1.6
4227.0 5.93 -0.2
4608.2 5.94 1.1
5023.8 5.96 2.4
5476.8 5.98 3.6
5970.8 6.01 4.8
6509.2 6.05 6.0
7096.3 6.09 7.2
7736.2 6.15 8.3
8433.9 6.20 9.5
9194.5 6.26 10.6
10023.7 6.33 11.7
10927.7 6.41 12.8
11913.2 6.49 14.0
12987.6 6.58 15.1
14158.9 6.68 16.2
15435.8 6.79 17.4
16827.9 6.90 18.5
18345.5 7.03 19.7
20000.0 7.16 20.8
