#!/bin/sh
set -e

# Each of a thousand turtles stands on the one before, and the bottom one moves and tips over.
awk 'BEGIN {
  for (i = 0; i < 1000; i++) print "cutout t" i " at 0 " (-10 * i) "\ndeck 10 at -10"
  for (i = 1; i < 1000; i++) print "at 0 t" i " boards t" (i - 1)
  print "at 1 t0 moves to 500 300 in 5\nat 1 t0 turns to 90 in 5"
}' > tower.scene
"$PROGRAM" tower.scene --out tower.svg
"$PROGRAM" tower.scene --at 7 --out still.svg
grep -q '<title>t999</title><g transform="translate(10490,300)">' still.svg

# The bottom one can't climb onto the top one, however long its stride.
{ sed '2s/$/\nstride 20000/' tower.scene; echo "at 7 t0 boards t999"; } > ring.scene
status=0
"$PROGRAM" ring.scene 2> error || status=$?
test "$status" = 1
grep -q 'something would be carrying itself' error

# A baton goes back and forth for three hours, and ends just where it began.
awk 'BEGIN {
  print "cutout a at 0 0\narm paw red 4 from 0 0 to 0 20 reach 40"
  print "cutout b at 70 0\narm paw red 4 from 0 0 to 0 20 reach 40"
  print "cutout baton at 0 20\nat 0 a picks up baton"
  for (t = 1; t < 10800; t += 2) print "at " t " a hands baton to b\nat " t + 1 " b hands baton to a"
}' > relay.scene
"$PROGRAM" relay.scene --out relay.svg
"$PROGRAM" relay.scene --at 10801 --out still.svg
grep -q '<title>baton</title><g transform="translate(0,20)">' still.svg

# Five hundred trays fall together, and pile up on a table within one hundredth of a second.
awk 'BEGIN {
  print "gravity 1000000\ncutout table at 0 540\ndeck 10 at 0 solid"
  for (i = 0; i < 500; i++) {
    y = 539 - i / 50
    print "cutout hook" i " at 0 " y "\ndeck 10 at 0"
    print "cutout tray" i " at 0 " y "\ndeck 10 at -0.01 solid"
    print "at 0 tray" i " boards hook" i "\nat 1 tray" i " falls off"
  }
}' > pile.scene
"$PROGRAM" pile.scene --who > pile.txt
test "$(grep -c '^1.01 s: tray.* is aboard t' pile.txt)" = 500
grep -q 'tray499 is aboard tray498' pile.txt
"$PROGRAM" pile.scene --at 2 --out still.svg
grep -q '<title>tray499</title><g transform="translate(0,535.01)">' still.svg

# A creature with five thousand arms fills them all in order, and then has none free.
awk 'BEGIN {
  print "cutout beast at 0 0"
  for (i = 0; i < 5000; i++) print "arm a" i " red 1 from 0 0 to 0 9 reach 30"
  for (i = 0; i < 5000; i++) print "cutout shell" i " at 10 0\nat 1 beast picks up shell" i
}' > arms.scene
"$PROGRAM" arms.scene --who > arms.txt
test "$(grep -c '^1 s: shell\([0-9]*\) is held by beast (a\1)$' arms.txt)" = 5000
status=0
{ cat arms.scene; echo "at 2 beast picks up shell0"; } | "$PROGRAM" - 2> error || status=$?
test "$status" = 1
grep -q 'at 2 s, .* is refused: no hand is free$' error
