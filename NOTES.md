# Notes

## Rules that must always hold
1. Nothing jumps position when its carrier changes, even by landing or falling off, or when a move or
   a swing takes over. That goes for a hand and what it holds too, even while its owner is riding,
   tilted or turning around.
2. Each thing has at most one carrier, and a hand holds at most one thing.
3. Nothing ever carries itself, even indirectly.
4. A handover beyond reach is refused, with its time and distance.
5. What's carried goes wherever its carrier goes, even under water.
6. A released thing starts off with the speed that it had.
7. Apart from landing on a solid deck and falling off one, only an event changes a carrier, and only
   that of the thing that it's about.
8. With no arm named, a taker who has an empty hand is never refused for a full one.
9. Unless its hand is wanted for an event, or a later swing takes over, a swing ends at its point on
   time, whatever the hand did before.
10. Where moves end never depends on the bounce of a walk or a hop, or on how far a step had got.
11. A released thing never passes down through a solid deck that it may land on, however fast either
    is moving.
12. Once a released thing is outside the ground, and for as long as it stays released, it's never
    inside the ground in any frame, and never goes through it between two.
13. `--out` never replaces a file that has a `cutout` line.

## Other rules
These are the ones that neither SPEC.md nor README.md gives.

### Reading a scene
- Every number in a scene is within a million of 0, and a size is at least 0.01. An SVG path is only
  checked for its first command and its characters.
- If a setting other than `ground` is repeated, the last one counts. So does a cutout's last deck,
  grip, stride or way of floating or drifting.

### Refusals and output
- One refused event refuses the whole scene, with `--at` and `--who` too.
- A pick-up, a step, a swing or a putting-down beyond reach is refused like a handover. A
  putting-down is measured to the part of the deck that's easiest to reach. If the deck is too steep
  as well, it's refused as too steep.
- `--who` lists only the net change at each time.
- `--out` looks for a `cutout` line just before it saves, so a mistake in the scene is reported
  first.

### Order and leeway
- At any one time, landings come first, then falls, and then the cues in the order written.
- If several things land in one hundredth, those that have or carry a solid deck go first, in the
  order that they meet theirs. The rest are judged by where those decks end up.
- A reach, a tie, and a deck's level, its ends, its 45 degrees and the height of 1 above it are all
  judged give or take a millionth of a unit or a degree. So exactly at full reach is allowed.

### Being carried
- A change of carrier ends the thing's own move and turn.
- A thing that's picked up keeps its tilt, and takes on its carrier's speed at once. One that steps
  or is put on a deck blends into the new speed, and comes upright. One that lands stops tumbling in
  that hundredth, and comes upright as the deck sees it.
- A held thing can turn about its grip, step away or fall off, but a move of its own is refused.
- A rider doesn't flip when its carrier turns around.
- A rider may walk past the end of a deck that isn't solid, and is still carried.

### Taking over
- A new move, turn or swing takes over from the one in progress, and a move takes over from a fall.
  Their times are the author's own, so they may be quicker than a step or a hurrying hand.
- A move `to` a place goes straight there in its own time, even from the middle of a step or a hop.
  A move `by` an amount makes up what the move before left of a bounce or a step. That's done when
  the first of the two is to end, however soon, or when the step's time is up, if that's later.

### Hands
- With no arm named, a hand counts as empty if it is once the cues before are done, even those of the
  same time. So one that has only just let go is chosen, and may be too late, while a later one is
  idle.
- A handover to a taker with no free hand may have another fault, and the refusal then gives both:
  the giver isn't holding the thing, or it's beyond reach of the taker's first arm, with the
  distance.
- A hurrying hand needs 0.2 s to go the length of its reach, and half as long for a quarter of that.
  For its first event it sets out before the first frame, if it has to.
- A giving hand only brings a thing toward its next change of carrier, so a thing that's thrown,
  caught and handed on is thrown just as if the handover weren't there. It holds back while the
  taker, or the deck, rides on that thing or is being brought to it for an earlier event. So if two
  held things are to be given to each other, the second waits for the first.
- A hand leaves its swing for an event, even with no way to go. It then takes 0.6 s to come back to
  wherever the swing has got to, and starts that 0.6 s again if it loses a thing meanwhile. A new
  swing cuts the return short, even one at the event's own time that's written after it, and starts
  from where the hand is. If the owner is partway through turning around just then, the swing's
  point flips with the owner, and its start doesn't.

### Released things
- Only released things feel gravity. A cutout stays where it's placed, moved or steps off to, even
  in mid-air.
- Released things meet the ground, the water and solid decks, and pass through other cutouts and
  decks. One that's released inside the ground rests there, unless it slides or floats out.
- A released thing bounces off the first face of the ground that its way meets. One that's still
  bouncing as it leaves the ground flies on, and lands where it comes down. One that slides off is
  still level with the ground in the first frame beyond the edge, and falls as if it weren't.
- The ground or the water stands a dropped thing upright, even after `turns to`, which is only added
  to its tumbling. After a move of its own, it turns as told.
- A floater lies at least a five-thousandth of `gravity` deep, which is 0.12 by default.

### Solid decks
- A solid deck that's level with the ground slides past a thing that's already lying there, and lifts
  it only by rising.
- "At least 1 above" a deck that a thing has fallen off is as the deck sees it, and counts beyond the
  ends too. The thing may be carried meanwhile, and each deck that it has fallen off is remembered.
  Falling out of a hand isn't falling off its owner's deck.
- A rider who's still stepping aboard is shed if the deck gets too steep. One who moves during that
  step falls only while it's beyond an end, and would be beyond that end had the step finished
  first. If it's still coming inward, it falls when it turns outward or gets to its place. A move
  that takes over before then can keep it aboard.
