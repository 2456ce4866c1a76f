20.000 26.74 177.91
28.251 32.74 177.05
39.905 38.74 175.83
56.368 44.75 174.10
79.621 50.76 171.64
112.468 56.78 168.13
158.866 62.82 163.03
224.404 68.89 155.49
316.979 74.95 143.92
447.744 80.79 125.57
632.456 85.57 97.98
893.367 88.06 66.71
1261.915 88.69 42.53
1782.502 88.73 26.57
2517.851 88.68 15.59
3556.559 88.69 7.16
5023.773 88.78 -0.27
7096.268 89.01 -8.01
10023.745 89.46 -17.85
14158.916 90.27 -33.47
20000.000 90.90 -63.74
