title The Turtle Ferry
stage 960 540
sky #fdf0d5
length 21
current 22
wind 30
ground 0 230 at 360
ground 750 960 at 360

scenery
  circle #fbdf9d 640 120 66
  circle #f9c74f 640 120 48
  path #d5e3bd M0 300 Q140 190 330 280 Q480 200 640 275 Q820 180 960 260 V540 H0 Z
  path #b4d3a4 M0 330 Q200 270 420 335 Q640 280 960 330 V540 H0 Z
  rectangle #bfe6e4 0 368 960 172
  path #e3c98f M0 525 Q300 505 480 528 T960 520 V540 H0 Z
  stroke #3f8f63 6 M290 530 q-14 -24 0 -44 t0 -40 M310 530 q12 -18 0 -32 t2 -26
  stroke #3f8f63 6 M690 536 q14 -26 0 -48 t2 -40 M668 536 q-10 -16 0 -30 t0 -22
  path #8a5f3c M900 362 Q912 280 902 200 H928 Q922 280 938 362 Z
  circle #4f9153 935 170 70
  circle #62a760 872 180 48
  circle #74b76b 905 125 52
  circle #d9402f 880 185 7
  circle #d9402f 925 135 7
  stroke #4f9153 2 M20 360 v-18 M104 360 v-13
  circle #ef8fa3 20 340 5
  circle white 104 345 5

cutout cloud at 250 100
  path white M-70 0 a22 22 0 0 1 12 -40 a34 34 0 0 1 62 -14 a26 26 0 0 1 44 16 a19 19 0 0 1 4 38 Z

cutout fish at 660 470
  polygon #e8590c 12 0  30 -11  30 11
  ellipse #ff8c2e 0 0 19 11
  circle #332b28 -10 -2 2

cutout turtle at 540 394
  deck 44 at -38
  path #5c9e4f M-34 -4 q-18 14 -8 30 q20 -8 26 -30 Z M24 -4 q2 20 24 24 q2 -16 -6 -24 Z M54 -8 l20 6 l-20 4 Z
  stroke #7bb661 17 M-48 -8 Q-66 -8 -72 -24
  ellipse #7bb661 -77 -29 17 13
  circle #332b28 -81 -33 2.5
  stroke #332b28 1.5 M-91 -25 q7 5 13 1
  path #3d7a4e M-58 -2 Q-54 -38 -18 -39 H18 Q54 -38 58 -2 Z
  path #5b9a62 M-14 -32 h28 l6 12 l-6 12 h-28 l-6 -12 Z M-24 -31 l-3 11 l4 12 h-26 q4 -18 25 -23 Z M24 -31 l3 11 l-4 12 h26 q-4 -18 -25 -23 Z
  stroke #e9d48a 6 M-57 -1 H57

cutout bear at 860 360
  leg #6f4a30 19 from -12 -34 to -13 -9
  leg #6f4a30 19 from 12 -34 to 13 -9
  arm right #6f4a30 13 from 20 -80 to 42 -62 reach 68
  arm left #6f4a30 13 from -20 -80 to -36 -52 reach 76
  stride 90
  ellipse #8b5e3c 0 -60 33 40
  ellipse #d9b48a 6 -52 19 25
  circle #6f4a30 -15 -134 9
  circle #6f4a30 19 -134 9
  circle #8b5e3c 3 -114 25
  ellipse #d9b48a 15 -106 14 10
  ellipse #332b28 21 -110 4.5 3.5
  circle #332b28 2 -120 2.5
  circle #332b28 18 -121 2.5
  stroke #332b28 1.5 M9 -103 q6 5 12 1

cutout balloon at 26 306
  rises
  stroke #8d8178 1.2 M0 0 Q-12 -40 -8 -78
  path #e85d75 M-8 -82 l-5 8 h10 Z
  ellipse #e85d75 -8 -104 20 25
  ellipse #f7b2bd -15 -113 4 7

cutout girl at 50 360
  leg #c98b62 7 from -6 -34 to -6 -3
  leg #dda077 7 from 6 -34 to 6 -3
  arm right #dda077 6 from 9 -72 to 33 -54 reach 58
  arm left #dda077 6 from -9 -72 to -26 -54 reach 58
  stride 110
  path #e4572e M-9 -80 H9 L24 -30 Q0 -23 -24 -30 Z
  stroke #fdf0d5 3 M-20 -38 Q0 -32 20 -38
  ellipse #4a2f25 -22 -92 7 13
  circle #4a2f25 -1 -99 20
  circle #dda077 3 -95 16
  path #4a2f25 M-15 -92 Q-16 -118 6 -116 Q20 -112 20 -101 Q6 -102 0 -108 Q-5 -98 -15 -92 Z
  circle #f9c74f -19 -105 4.5
  circle #332b28 4 -96 1.8
  circle #332b28 14 -96 1.8
  circle #e88570 -1 -89 3.2
  stroke #7a3b2e 1.5 M6 -88 q4 3.5 8 0

cutout apple at 176 346
  grip 0 -18
  floats 10
  stroke #5b3d26 2 M0 -15 l2 -7
  circle #d9402f 0 -8 9

cutout basket at 176 360
  grip 0 -42
  deck 8 at -14
  floats 9
  stroke #9c6b30 3 M-17 -18 C-17 -50 17 -50 17 -18
  path #d39b4a M-20 -19 H20 L15 0 H-15 Z
  stroke #9c6b30 1.5 M-18 -12 H18 M-16 -6 H16 M-8 -18 l1 17 M0 -18 v17 M8 -18 l-1 17
  stroke #9c6b30 4 M-20 -19 H20

cutout bird at -60 110
  arm claw #e8962e 3 from 0 -4 to -3 9 reach 48
  polygon #35507a -14 -16  -38 -22  -34 -8
  ellipse #4a6fa5 0 -13 20 11
  polygon #e8962e 25 -26  39 -21  25 -17
  circle #4a6fa5 18 -21 10
  circle white 21 -23 2.2
  path #35507a M8 -16 Q2 -46 -22 -48 Q-18 -28 -10 -14 Z

water #1f8fc0 at 380

// The banks are in front of the water.
scenery
  path #b08457 M0 362 H228 Q224 450 268 540 H0 Z M960 362 H752 Q756 450 716 540 H960 Z
  stroke #6aa84f 16 M0 367 H226 M754 367 H960

// The girl fetches her basket, and the turtle comes for her.
at 0 cloud glides by 130 0 in 21
at 0 fish moves to 380 460 in 9
at 0 bear turns around in 0.3
at 0 apple boards basket
at 0 girl picks up balloon with left
at 0.3 girl walks to 132 360 in 1.4
at 2.1 girl picks up basket
at 2.5 girl walks to 212 360 in 1.4
at 0 turtle moves to 312 394 in 3.2
at 3.2 turtle turns around
at 4.1 girl steps aboard turtle in 0.6
at 4.8 girl walks to 0 -38
at 5 turtle moves to 450 394 in 3

// A bird steals the apple, and drops it. The bear catches it.
at 4.6 bird moves to 440 150 in 1.9
at 6.4 bird moves to 492 298 in 0.8
at 7.1 bird picks up apple
at 7.2 bird moves to 1040 -10 in 3.6
at 8.5 bird lets go of apple
at 8.2 bear walks to 824 360 in 0.8
at 9.2 bear picks up apple with left

// The turtle dives. The balloon and the basket stay behind.
at 9.4 turtle turns to 16 in 0.9
at 9.4 turtle moves to 505 505 in 1.8
at 9.8 girl lets go of balloon
at 10 girl lets go of basket
at 9.9 girl swings left to -28 -112
at 10 girl swings right to 30 -112
at 10 fish turns around
at 10.5 fish moves to 640 480 in 8
at 10.8 turtle turns to -12 in 1
at 11.4 turtle moves to 548 394 in 1.6
at 12.3 turtle turns to 0 in 0.9
at 12.3 girl swings left to -26 -54
at 12.3 girl swings right to 33 -54
at 12.9 girl turns to 24 in 0.7
at 13.6 girl picks up basket
at 13.7 girl turns to 0 in 0.7
at 13.7 basket turns to 0 in 0.7

// She delivers the basket, and waves the turtle goodbye.
at 14 turtle moves to 662 394 in 1.6
at 14.8 bear walks to 790 360 in 0.9
at 16.1 girl hands basket to bear
at 16.5 bear walks to 872 360 in 1.2
at 17.9 bear puts apple on basket
at 17.2 girl steps off to 766 360 in 0.7
at 18.1 girl turns around
at 18.1 turtle turns around
at 18.6 turtle moves to 500 440 in 2.4
at 18.6 girl swings right to 44 -104 in 0.4
at 19 girl swings right to 26 -120 in 0.3
at 19.3 girl swings right to 46 -102 in 0.3
at 19.6 girl swings right to 26 -120 in 0.3
at 19.9 girl swings right to 46 -102 in 0.3
