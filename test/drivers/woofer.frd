20.000 72.13 147.38
28.251 77.95 131.80
39.905 83.06 108.41
56.368 86.40 79.18
79.621 87.72 53.28
112.468 88.02 35.26
158.866 88.06 23.29
224.404 88.05 14.97
316.979 88.05 8.80
447.744 88.07 3.79
632.456 88.12 -0.76
893.367 88.23 -5.49
1261.915 88.44 -11.20
1782.502 88.86 -19.24
2517.851 89.62 -32.65
3556.559 90.41 -59.25
5023.773 88.33 -104.07
7096.268 82.05 -137.99
10023.745 75.18 -154.51
14158.916 68.65 -163.31
20000.000 62.37 -168.64
