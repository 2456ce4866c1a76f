* Simulated, not measured.
* Hz dB degrees
40.0 38.91 176.0
43.6 40.40 175.7
47.5 41.90 175.3
51.8 43.40 174.9
56.5 44.90 174.4
61.6 46.40 173.9
67.1 47.90 173.4
73.2 49.40 172.8
79.8 50.90 172.1
87.0 52.40 171.4
94.8 53.90 170.6
103.4 55.40 169.7
112.7 56.89 168.8
122.8 58.39 167.8
133.9 59.89 166.7
146.0 61.39 165.4
159.2 62.89 164.1
173.5 64.38 162.6
189.1 65.88 161.0
206.2 67.37 159.3
224.8 68.86 157.3
245.1 70.35 155.2
267.1 71.83 152.9
291.2 73.31 150.3
317.5 74.78 147.4
346.1 76.25 144.3
377.3 77.69 140.8
411.3 79.12 136.9
448.4 80.52 132.7
488.8 81.89 128.0
532.9 83.21 122.8
580.9 84.47 117.2
633.3 85.65 111.1
690.4 86.74 104.6
752.6 87.72 97.8
820.5 88.59 90.8
894.4 89.33 83.7
975.1 89.94 76.7
1063.0 90.44 69.8
1158.8 90.83 63.3
1263.2 91.13 57.2
1377.1 91.37 51.5
1501.3 91.54 46.2
1636.6 91.67 41.3
1784.1 91.76 36.9
1945.0 91.83 32.7
2120.3 91.89 28.9
2311.5 91.93 25.4
2519.8 91.96 22.0
2747.0 91.98 18.9
2994.6 91.99 15.9
3264.6 91.99 13.0
3558.9 91.97 10.2
3879.7 91.93 7.4
4229.5 91.82 4.7
4610.8 91.61 2.6
5026.4 91.37 2.3
5479.5 91.49 3.4
5973.5 91.91 2.6
6512.0 92.28 0.2
7099.1 92.57 -2.5
7739.0 92.86 -5.5
8436.7 93.17 -8.9
9197.3 93.50 -13.1
10026.4 93.81 -18.4
10930.3 93.99 -24.7
11915.6 93.98 -31.5
12989.8 93.82 -38.0
14160.8 93.61 -44.1
15437.4 93.39 -50.2
16829.0 93.16 -56.8
18346.1 92.90 -63.9
20000.0 92.54 -71.7
