# Reviews

## 2027-01-08, at 6ce2aca

One small bug was found. The spec's rules held in everything that was tried.

### What was tried
- The 23 given cases, and a frame of each example in Chromium.
- 1,200 random scenes of five cutouts, with 14,618 changes of carrier. None panicked or jumped, no
  unnamed hand was refused as full, and no hand with 0.3 s was late. Each played the same when it
  began 3 s later, had its cutouts written in reverse, or (with no water) was mirrored. A still of
  each matched its animation.
- By hand: swaps, handing to oneself, cues at the same time, the edges of decks and of the ground,
  and gaps that README.md and NOTES.md name.
- Markup, control characters, emoji and bad UTF-8 in the text, keywords as names, odd colors and
  times, and CR LF. Each of those SVGs was well formed.
- `--out` naming the scene through links, `--out` as a link, and the output piped back in.
- Numbers at their limits. A million seconds take 9 s, and three minutes of 500 leaves over 30 solid
  decks take 5 s.

### Bug: a thrown thing passes through the ground near its edge

    ground 0 504 at 293
    cutout bird at 0 100
      arm claw tan 1 from 0 0 to 0 0 reach 1
    cutout apple at 0 100
    cutout boat at 600 500
      deck 300 at 0 solid
    at 0 bird picks up apple
    at 0 bird glides by 500 0 in 1
    at 0.2 bird lets go of apple

**Right:** the apple bounces off the ground. It goes from 500 292 at 1 s toward 505 296.83 at
1.01 s, so it meets the ground's top at x = 501, which is 3 inside the edge. README.md says "Of
several decks and the ground, it lands on the first that it meets". A solid deck in the ground's
place catches it there. With `ground 0 505.1 at 293` it meets the same spot, bounces, and never gets
aboard the boat.

**Seen:** it goes through the ground untouched, and `--who` prints `1.36 s: apple is aboard boat`.

The near edge is wrong the other way. With `ground 504 900 at 293`, the apple meets the block's side
2.9 below its top, and should bounce back, as it does with `at 291`. It's put on top instead, and
slides on to 855 293.

### For the owner to decide
Each of these was seen. None is counted as a bug, but each could hurt an author.

1. **A piped scene can be lost.** `cat my.scene | carry - --out my.scene` replaces the scene with
   its SVG, and exits with 0. The program can't see where a pipe comes from. Should `--out` replace
   a file that isn't a picture?
2. **A plain swap is refused.** A girl and a boy have two arms each, and a thing in the first.
   `at 3 girl hands ball to boy` and then `at 3 boy hands cup to girl` give "that hand has had no
   time to get there", though her other hand is idle and `into left` works. That follows the
   free-hand rule, but the message doesn't say which hand was chosen.
3. **A girl who walks down a gangplank falls through the boat that it rests on,** with no warning.
   She leaves the plank at 1.62 s, already 0.42 below the boat's deck, and ends at the stage's foot.
   That follows "a thing that's carried never lands".

       cutout boat at 300 430
         deck 300 at 0 solid
       cutout plank at 200 400
         deck 120 at 0 solid
       cutout girl at 200 400
       at 0 girl boards plank
       at 0 plank turns to 30
       at 1 girl walks by 90 0 in 1

4. **A rider can still stand on air beside a solid deck.** A raft at 200 400 has
   `deck 80 at 0 solid`, and a girl is at 110 380. After `at 1 girl boards raft` and
   `at 1.1 girl walks by 10 0`, she's 35 beyond its end and 24 above it, and sails along with it.
5. **Letting go can still slow a swing,** if the hand is coming back from an event. A girl at
   100 400 has `arm right tan 3 from 10 -60 to 25 -40 reach 50`, and picks up a ball at 130 370 at
   1 s. With `at 0.9 girl swings right to 40 -95 in 0.7`, her hand is there at 1.6 s. If she lets go
   at 1.3 s, it's 22 short.
6. **A falling thing that steps aboard sinks through a solid deck, and comes back up.** After a fall
   of 294 it goes 18 below the deck. After one of 271, with `in 2`, it goes 62 below.
7. **Two slips in a scene get no message.** A cutout's second `deck` replaces its first, so an apple
   falls through the top shelf of two. And a path that's cut short, as `M 0 0 L 10`, is accepted.
