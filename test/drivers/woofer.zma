20.000 7.034 23.67
28.251 8.654 32.73
39.905 15.032 35.16
56.368 19.736 -25.29
79.621 9.590 -34.32
112.468 7.245 -24.48
158.866 6.487 -15.82
224.404 6.187 -9.07
316.979 6.064 -3.50
447.744 6.028 1.58
632.456 6.055 6.78
893.367 6.156 12.64
1261.915 6.373 19.63
1782.502 6.797 28.00
2517.851 7.577 37.63
3556.559 8.934 47.81
5023.773 11.160 57.48
7096.268 14.622 65.77
10023.745 19.796 72.36
14158.916 27.334 77.32
20000.000 38.159 80.95
