20.000 6.074 7.00
25.179 6.118 8.82
31.698 6.191 11.12
39.905 6.311 14.04
50.238 6.516 17.72
63.246 6.883 22.35
79.621 7.581 28.02
100.237 9.067 34.21
126.191 12.815 37.31
158.866 22.403 16.82
200.000 17.526 -29.94
251.785 10.534 -34.99
316.979 8.048 -28.59
399.052 6.999 -21.19
502.377 6.494 -14.49
632.456 6.236 -8.55
796.214 6.109 -3.14
1002.374 6.065 2.04
1261.915 6.086 7.21
1588.656 6.172 12.61
2000.000 6.338 18.39
2517.851 6.612 24.65
3169.786 7.033 31.36
3990.525 7.661 38.40
5023.773 8.565 45.51
6324.555 9.831 52.38
7962.143 11.557 58.72
10023.745 13.861 64.35
12619.147 16.879 69.18
15886.565 20.784 73.22
20000.000 25.789 76.55
