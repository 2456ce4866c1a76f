20.000 50.82 169.46
25.179 54.82 166.70
31.698 58.81 163.20
39.905 62.80 158.73
50.238 66.78 153.00
63.246 70.72 145.59
79.621 74.58 135.95
100.237 78.27 123.41
126.191 81.60 107.48
158.866 84.28 88.53
200.000 86.10 68.46
251.785 87.12 49.66
316.979 87.62 33.34
399.052 87.85 19.33
502.377 87.96 6.84
632.456 88.02 -4.96
796.214 88.07 -16.86
1002.374 88.13 -29.58
1261.915 88.21 -43.88
1588.656 88.33 -60.62
2000.000 88.53 -80.84
2517.851 88.83 -105.90
3169.786 89.27 -137.78
3990.525 89.87 -179.56
5023.773 90.39 123.93
6324.555 89.80 48.27
7962.143 86.89 -41.01
10023.745 82.50 -136.47
12619.147 77.88 117.11
15886.565 73.39 -8.77
20000.000 69.06 -162.46
