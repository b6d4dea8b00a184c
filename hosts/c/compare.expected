Launch at full throttle, on the flat, for 20 s
                          locks at    50 m in   end speed     engine  clutch heat
stock                       1.60 s     6.19 s   76.0 km/h   7309 rpm       2.3 kJ
11 g rollers                1.60 s     6.17 s   76.3 km/h   7502 rpm       2.3 kJ
16 g rollers                1.60 s     6.26 s   75.2 km/h   7230 rpm       2.3 kJ
straight ramp               1.60 s     6.16 s   75.2 km/h   7231 rpm       2.3 kJ
stiffer pulley spring       1.61 s     6.21 s   75.4 km/h   7470 rpm       2.3 kJ
stiffer clutch springs      1.78 s     6.22 s   76.0 km/h   7308 rpm       2.9 kJ
softer clutch springs       1.47 s     6.21 s   76.0 km/h   7306 rpm       1.8 kJ
belt 90% worn               1.59 s     6.16 s   75.3 km/h   8382 rpm       2.3 kJ

Hill start at full throttle, up 20% with a passenger, for 20 s
                          locks at    50 m in   end speed     engine  clutch heat
stock                       4.39 s    10.42 s   29.6 km/h   5655 rpm       8.9 kJ
11 g rollers                4.39 s    10.33 s   30.7 km/h   6053 rpm       8.9 kJ
16 g rollers                4.57 s    10.97 s   26.4 km/h   5075 rpm       9.0 kJ
straight ramp               4.39 s    10.28 s   30.8 km/h   6042 rpm       8.9 kJ
stiffer pulley spring       4.50 s    10.47 s   30.1 km/h   6001 rpm       9.0 kJ
stiffer clutch springs      4.99 s    10.51 s   29.6 km/h   5655 rpm      10.9 kJ
softer clutch springs       4.31 s    10.70 s   29.5 km/h   5654 rpm       7.7 kJ
belt 90% worn               4.19 s    10.26 s   30.0 km/h   5784 rpm       8.7 kJ

City cycle, on the flat, for 110 s
                           economy   worst miss   belt share  clutch share
stock                    36.1 km/l    1.11 km/h        35.7%          1.9%
11 g rollers             34.8 km/l    1.11 km/h        35.4%          1.9%
16 g rollers             37.7 km/l    1.11 km/h        36.0%          1.9%
straight ramp            35.9 km/l    1.11 km/h        35.6%          1.9%
stiffer pulley spring    33.4 km/l    1.12 km/h        41.0%          1.8%
stiffer clutch springs   35.7 km/l    1.35 km/h        35.3%          2.9%
softer clutch springs    36.4 km/l    0.86 km/h        35.9%          1.2%
belt 90% worn            36.2 km/l    1.12 km/h        34.5%          1.9%
