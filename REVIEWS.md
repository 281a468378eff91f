# Reviews

## 2027-01-08, at 6ce2aca

One small bug was found. The spec's rules held in everything that was tried.

### What was tried
- The 23 given cases, and a frame of each example in Chromium.
- 1,200 random scenes of five cutouts, with 14,618 changes of carrier. None panicked or jumped, no
  unnamed hand was refused as full, and no hand with 0.3 s was late. Each played the same when it
  began 3 s later, had its cutouts written in reverse, or (with no water) was mirrored. A still of
  each matched its animation.
- By hand: swaps, handing to oneself, cues at the same time, the edges of decks and of the ground,
  and gaps that README.md and NOTES.md name.
- Markup, control characters, emoji and bad UTF-8 in the text, keywords as names, odd colors and
  times, and CR LF. Each of those SVGs was well formed.
- `--out` naming the scene through links, `--out` as a link, and the output piped back in.
- Numbers at their limits. A million seconds take 9 s, and three minutes of 500 leaves over 30 solid
  decks take 5 s.

### Bug: a thrown thing passes through the ground near its edge

    ground 0 504 at 293
    cutout bird at 0 100
      arm claw tan 1 from 0 0 to 0 0 reach 1
    cutout apple at 0 100
    cutout boat at 600 500
      deck 300 at 0 solid
    at 0 bird picks up apple
    at 0 bird glides by 500 0 in 1
    at 0.2 bird lets go of apple

**Right:** the apple bounces off the ground. It goes from 500 292 at 1 s toward 505 296.83 at
1.01 s, so it meets the ground's top at x = 501, which is 3 inside the edge. README.md says "Of
several decks and the ground, it lands on the first that it meets". A solid deck in the ground's
place catches it there. With `ground 0 505.1 at 293` it meets the same spot, bounces, and never gets
aboard the boat.

**Seen:** it goes through the ground untouched, and `--who` prints `1.36 s: apple is aboard boat`.

The near edge is wrong the other way. With `ground 504 900 at 293`, the apple meets the block's side
2.9 below its top, and should bounce back, as it does with `at 291`. It's put on top instead, and
slides on to 855 293.

### For the owner to decide
Each of these was seen. None is counted as a bug, but each could hurt an author.

1. **A piped scene can be lost.** `cat my.scene | carry - --out my.scene` replaces the scene with
   its SVG, and exits with 0. The program can't see where a pipe comes from. Should `--out` replace
   a file that isn't a picture?
2. **A plain swap is refused.** A girl and a boy have two arms each, and a thing in the first.
   `at 3 girl hands ball to boy` and then `at 3 boy hands cup to girl` give "that hand has had no
   time to get there", though her other hand is idle and `into left` works. That follows the
   free-hand rule, but the message doesn't say which hand was chosen.
3. **A girl who walks down a gangplank falls through the boat that it rests on,** with no warning.
   She leaves the plank at 1.62 s, already 0.42 below the boat's deck, and ends at the stage's foot.
   That follows "a thing that's carried never lands".

       cutout boat at 300 430
         deck 300 at 0 solid
       cutout plank at 200 400
         deck 120 at 0 solid
       cutout girl at 200 400
       at 0 girl boards plank
       at 0 plank turns to 30
       at 1 girl walks by 90 0 in 1

4. **A rider can still stand on air beside a solid deck.** A raft at 200 400 has
   `deck 80 at 0 solid`, and a girl is at 110 380. After `at 1 girl boards raft` and
   `at 1.1 girl walks by 10 0`, she's 35 beyond its end and 24 above it, and sails along with it.
5. **Letting go can still slow a swing,** if the hand is coming back from an event. A girl at
   100 400 has `arm right tan 3 from 10 -60 to 25 -40 reach 50`, and picks up a ball at 130 370 at
   1 s. With `at 0.9 girl swings right to 40 -95 in 0.7`, her hand is there at 1.6 s. If she lets go
   at 1.3 s, it's 22 short.
6. **A falling thing that steps aboard sinks through a solid deck, and comes back up.** After a fall
   of 294 it goes 18 below the deck. After one of 271, with `in 2`, it goes 62 below.
7. **Two slips in a scene get no message.** A cutout's second `deck` replaces its first, so an apple
   falls through the top shelf of two. And a path that's cut short, as `M 0 0 L 10`, is accepted.

## 2027-01-08, a second review, at c5e7fcd

Two bugs were found. The code is the same as in the review above, so its bug is still open too.

### What was tried
- 600 random scenes, with 10,451 changes of carrier. None panicked. Each played the same when it was
  moved 360 to the right, and when an unrelated story with solid decks shared its file.
- The same scenes against older builds, leaving out the cues that those refuse. Each SVG was the
  same, byte for byte, as before the free-hand ticket, and with no solid deck, as before solid decks.
- Both examples and 20 random scenes as animations in Chromium, every 0.29 s of the first and third
  loops. Every shape was within 0.23 of where the still picture has it.
- By hand: decks that adjoin the ground, moves that take over from each other, cues at one time in
  either order, and things released inside the ground.
- Odd spellings of numbers and colors, an example cut short at every byte, a full disk, a missing
  folder, and a bad scene with `--out` naming an existing file, which was left alone.
- A line of people who make 5,900 handovers in a minute takes 1.1 s, and 3,000 things that land on
  one deck and spill off it take 1.5 s.

### Bug 1: a thing that slides off the ground falls through a solid deck that adjoins it

    ground 0 400 at 300
    cutout bridge at 500 300
      deck 200 at 0 solid
    cutout sled at 280 300
      deck 20 at 0
    cutout ball at 280 300
    at 0 ball boards sled
    at 0 sled glides by 100 0 in 0.5
    at 0.5 ball falls off
    cutout bear at 410 300
      arm paw tan 3 from 0 -20 to 0 -10 reach 50
    at 3 bear picks up ball

**Right:** the ball is aboard the bridge at about 0.65 s, and the bear picks it up. The bank and the
bridge make one level floor from 0 to 600, with no gap. The bank holds the ball up as far as
x = 400, so it can only go down at the deck's end or past it, and not come in "from the side".
NOTES.md's rule 11 says that a released thing never passes down through a solid deck that it may land
on. With the bridge at `500 300.1`, it lands at 0.66 s and the scene plays.

**Seen:** the ball is at 399.52 300 at 0.64 s and at 400.38 300.03 at 0.65 s, and falls on to the
stage's foot. The scene is refused with "the distance is 291.8, and the reach is only 50". Without
the bear there's no message.

It needs no luck or great speed. The ball fell through at all of 100 speeds, from either bank, and at
46 of them when the bank overlapped the deck by 1. With an overlap of 5 it never did.

### Bug 2: level walks that take over from each other climb into the air

    cutout girl at 100 400
    at 0 girl walks by 70 0 in 1.3
    at 1 girl walks by 70 0 in 1.3
    at 2 girl walks by 70 0 in 1.3

**Right:** she ends at y = 400, since no cue moves her up or down. She does with `moves` in place of
`walks`, or with `in 1`. NOTES.md allows a new move to take over from the one in progress.

**Seen:** she ends at y = 394.51, and after ten such walks at 375.31, nearly 25 above the floor. A
rider does it too. On a solid deck, `at 1 girl walks by 150 0 in 2` and then
`at 2 girl walks by -75 0 in 1` leave her standing 3 above it for good.

### For the owner to decide
Each of these was seen. None is counted as a bug, but each could hurt an author.

1. **Hops that overlap climb too.** Ten of `hops by 100 0`, 0.4 s apart, end 101 above where they
   began. Unlike a walker, a hopper is plainly in mid-air when the next hop starts, so this may be
   wanted.
2. **A spilled or dropped thing can end up buried.** With `ground 0 960 at 400`, a cart at 200 400
   has `deck 100 at -20 solid`, and an apple rides at 245 380. After `cart turns to 60 in 1`, the
   apple rests 18 below the ground's top. That follows "One that's released inside the ground rests
   there".
3. **A floater doesn't rest there, though.** With `ground 0 300 at 300` and water at 320, a cork
   with `floats 5` that's released at 290 450 rises through the bank, and stops at y = 314.7.
4. **A move that's written just before a boarding is dropped, with no message.**
   `at 0 girl walks by 100 0 in 3` and then `at 0 girl boards raft` leave her standing still. In the
   other order she walks. That follows "A change of carrier ends the thing's own move and turn".
5. **A floating boat that's given a move never floats again by itself.** After `boat moves by 10 0`
   it neither bobs nor drifts with the current. That follows "a move takes over from a fall".
6. **The scene can be lost without a pipe,** if standard input has been partly read.
   `(read x; carry - --out my.scene) < my.scene` replaces it, and exits with 0. This goes with the
   first review's first question.
