stage 400 240

cutout raft at 60 180
  rectangle sienna -40 -8 80 14
  deck 60 at -8

cutout frog at 60 172
  circle seagreen 0 -20 20
  circle white 10 -36 6
  circle black 12 -36 3
  arm paw green 5 from 12 -20 to 30 -30 reach 50

cutout ball at 100 150
  circle tomato 0 -8 8
  floats 6

water steelblue at 180

at 0 frog steps aboard raft
at 0 frog picks up ball
at 0 raft moves by 100 0 in 2.2
at 1 frog swings paw to 40 -58 in 0.2
at 1.1 frog lets go of ball
