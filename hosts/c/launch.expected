 0.21 s: open to slipping at 3033 rpm
 1.60 s: slipping to locked at 5193 rpm
10.00 s: 62.5 km/h, ratio 0.94, clutch 39.7 C
