30 s: 180 kg, 185 m, clutch 43 C
60 s: 250 kg, 318 m, clutch 56 C
