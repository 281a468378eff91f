title Windfall
stage 800 450
sky #fdf0d5
length 11
ground 0 400 at 320

scenery
  circle #fbdf9d 590 95 52
  circle #f9c74f 590 95 37
  path #d5e3bd M0 260 Q150 170 320 245 Q470 180 620 250 Q720 205 800 235 V450 H0 Z
  path #b4d3a4 M0 295 Q200 245 400 300 Q600 262 800 300 V450 H0 Z
  rectangle #bfe6e4 0 340 800 110
  path #8a5f3c M52 322 Q68 240 58 140 H88 Q80 240 98 322 Z
  circle #4f9153 50 105 68
  circle #4f9153 190 105 52
  circle #62a760 122 88 68
  circle #74b76b 78 58 42
  stroke #8a5f3c 7 M80 190 Q110 142 215 140
  stroke #8a5f3c 8 M690 275 V450 M770 275 V450

cutout bough at 160 165
  deck 100 at 0

cutout red at 132 165
  stroke #5b3d26 2 M0 -17 l2 -7
  circle #d9402f 0 -9 10
cutout gold at 160 165
  stroke #5b3d26 2 M0 -17 l2 -7
  circle #f2a531 0 -9 10
cutout pink at 188 165
  stroke #5b3d26 2 M0 -17 l2 -7
  circle #e85d75 0 -9 10

// The cart's base is its axle, so that's what it tips about.
cutout cart at 160 300
  deck 90 at -34 solid
  stroke #7a4f2c 5 M-40 -26 L-74 -22 M-22 -26 L0 0 L22 -26
  path #d39b4a M-50 -39 H50 L44 -23 H-44 Z
  circle #7a4f2c 0 0 20
  circle #f3dcae 0 0 15
  stroke #7a4f2c 3 M-15 0 H15 M0 -15 V15

cutout hedgehog at 62 320
  leg #a9764c 6 from -7 -14 to -7 -3
  leg #c99a6b 6 from 6 -14 to 6 -3
  arm paw #c99a6b 5 from 8 -32 to 24 -42 reach 30
  polygon #5b3d26 6 -66  -6 -76  -10 -64  -24 -68  -21 -55  -35 -52  -26 -42  -37 -32  -24 -28  -30 -14  -10 -12
  ellipse #e8c9a0 1 -31 16 21
  path #e8c9a0 M-8 -52 Q0 -70 14 -60 L29 -52 Q12 -40 -4 -44 Z
  circle #332b28 29 -52 2.8
  circle #332b28 11 -56 1.8

cutout jetty at 730 270
  deck 140 at 0 solid
  rectangle #b9834c -70 0 140 9

cutout duckling at 775 270
  leg #e8962e 3 from -4 -12 to -4 -2
  leg #e8962e 3 from 4 -12 to 4 -2
  polygon #f9d649 -10 -28  -24 -32  -14 -16
  ellipse #f9d649 0 -21 17 12
  polygon #e8962e 17 -42  29 -37  17 -34
  circle #f9d649 10 -38 10
  ellipse #eebb2d -3 -21 9 6
  circle #332b28 13 -41 1.7

cutout boat at 470 372
  deck 130 at -16 solid
  path #4a6fa5 M-76 -20 H76 Q66 12 44 12 H-44 Q-66 12 -76 -20 Z
  stroke white 3 M-68 -11 H68

water #1f8fc0 at 372

scenery
  path #b08457 M0 322 H388 Q372 390 392 450 H0 Z
  stroke #6aa84f 14 M0 327 H384

at 0 red boards bough
at 0 gold boards bough
at 0 pink boards bough
at 0 duckling boards jetty

// Three apples drop. Nothing here says that they land in the cart.
at 0.6 gold falls off
at 1.1 red falls off
at 1.4 pink falls off
at 1.5 duckling turns around

// The cart tips until it's too steep, and spills them into the boat.
at 2.4 cart moves by 215 0 in 2
at 2.4 hedgehog walks by 215 0 in 2
at 4.6 hedgehog swings paw to 20 -58 in 0.2
at 4.6 cart turns to 70 in 0.35
at 5.6 cart turns to 0 in 0.8
at 5.9 hedgehog swings paw to 24 -42

// The duckling walks off the end of the jetty, just as the boat comes by.
at 5.8 boat moves to 595 372 in 1.8
at 6.6 duckling walks by -135 0 in 1.6
at 8.6 duckling turns around
at 8.8 boat moves to 900 372 in 3
