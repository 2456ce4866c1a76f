20.000 6.004 1.69
28.251 6.008 2.38
39.905 6.017 3.36
56.368 6.034 4.75
79.621 6.068 6.72
112.468 6.139 9.52
158.866 6.287 13.49
224.404 6.618 19.14
316.979 7.438 27.02
447.744 9.976 35.97
632.456 20.789 23.11
893.367 14.208 -34.90
1261.915 8.319 -30.08
1782.502 6.811 -19.49
2517.851 6.287 -10.60
3556.559 6.092 -3.10
5023.773 6.054 3.90
7096.268 6.136 11.15
10023.745 6.366 19.25
14158.916 6.833 28.51
20000.000 7.696 38.74
