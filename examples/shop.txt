# A made-up machine and tools. Put your own here before you bend anything.
# Lengths are in millimetres and angles in degrees. Heights are measured from the table.

gauge x 5 to 600 r 60 to 250

punch P88-R0.8    angle 88  radius 0.8
punch P88-R3      angle 88  radius 3
punch Gooseneck   angle 85  radius 0.6
punch Acute30     angle 30  radius 1

die V8      angle 88  opening 8   height 80
die V16     angle 88  opening 16  height 100
die V16-30  angle 30  opening 16  height 100
die V40     angle 85  opening 40  height 120
