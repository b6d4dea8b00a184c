// Steps a scooter's automatic belt drive, for a program in C.
