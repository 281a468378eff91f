// Plays a scene, a tick at a time.
import ./carriers { Carriers, Hold, is_in_hand }
import ./contact { Contact }
import ./decks {
  Approach, Crossing, check_tilt, end_passed, end_toward, is_too_steep, is_well_above, on_deck,
}
import ./figure { Figure }
import ./geometry { Point, Pose, mirrored, origin, point, rotated, slack, tilt }
import ./ground { Way }
import ./physics { Flight }
import ./refusal { Reason, Refusal, check_reach }
import ./scene { Arm, Cue, Cutout, Deck, Gait, Goal, Hand, Scene, Taker, World, is_in_order }
import ./takers { are_well_chosen, holders_after, is_well_chosen }
import ./ticks { Span, Tick, Tween, ease, tick_seconds }
import ./travel { Speed, Stretch, Travel, quickest_step }

part stage/advancing, stage/landing, stage/falling
part stage/performing, stage/riding, stage/holding, stage/giving, stage/swinging
part stage/errands, stage/arms
part stage/rules, stage/lemmas

// Each list but `solids` has an item for each of the scene's cutouts.
pub type Stage {
  world: World,
  pub readonly cutouts: List<Cutout>,
  pub readonly now: Tick,  // This is -1 before the first frame.
  pub readonly figures: List<Figure>,
  pub readonly carriers: Carriers,
  motions: List<Motion>,
  solids: List<Size>,  // These are the cutouts with solid decks, in the order written.
}
  claim @figures.size == @motions.size == @carriers.holds.size == @cutouts.size
  claim every solid in @solids { solid < @cutouts.size and is_solid(@cutouts[solid]) }
  claim every thing, cutout in @cutouts {
    if is_solid(cutout) { @solids.has(thing) }
  }
  // A fetching hand is empty, so it can move last and leave nothing behind.
  claim every thing in 0..@carriers.holds.size { not is_fetching(@motions, @carriers.holds[thing]) }

// What a thing is doing by itself, apart from being carried.
type Motion {
  previous: Pose,  // This is where it was a tick ago.
  course: Course = :still,
  turn: Tween = Tween.constant(0.0),
  facing: Tween = Tween.constant(1.0),
  hands: List<HandMotion>,
  fallen_from: List<Size> = [],  // It has yet to get well above these solid decks.
}

type Course = still | traveling(Travel) | loose(Flight)

// Shows `watch` the stage at every tick, once that tick's cues have been performed. If one is
// refused, the last stage that it's shown is the one that refused it.
pub fn play(scene: Scene, watch: fn(Stage)) {
  // With no arm named, the hand that takes is the first that's really empty at that moment.
  claim before Stage.perform(current, cue) {
    if are_well_chosen(scene.cues, scene.cutouts) {
      is_well_chosen(cue, holders_in(current.carriers.holds), scene.cutouts)
    }
  }

  // So a refusal for a full hand means that it was named.
  claim if are_well_chosen(scene.cues, scene.cutouts)
      and fails Refusal { cue, reason: :hand_full } {
    cue.taker() is some(taker) and taker.choice is :named
  }

  var stage = Stage(scene), next = 0
  var last_shown: ProofOnly<Stage> = proof_only(stage)
  for now in 0..=scene.end() {
    invariant stage.is_ready_for(now, scene, next) and identical(last_shown, stage)

    stage.prepare(scene.cues[next..])
    stage.advance(now)
    stage.meet_solids()
    spec met = stage.carriers.holds
    next = stage.perform_due(scene, next) catch refusal {
      watch(stage)
      fail refusal
    }

    show(scene, stage, edit last_shown, proof_only(met), watch)
  }
}

// What's proved of every tick that's drawn or listed. `met` has the holds between this tick's falls
// and its cues.
fn show(
  scene: Scene,
  stage: Stage,
  edit last_shown: ProofOnly<Stage>,
  met: ProofOnly<List<Hold?>>,
  watch: fn(Stage),
) {
  // Speeds are measured from the frame that really came before.
  proved require stage.remembers(last_shown.figures)
  proved require stage.accounts_for_carriers(scene, last_shown, met)
  proved require stage.has_no_steep_riders()

  watch(stage)
  last_shown = proof_only(stage)
}

// The rest of the scene is played too, so that a mistake in it is still reported.
pub fn stage_at(scene: Scene, time: Tick) -> Stage? {
  var found: Stage? = none
  play(scene, stage => {
    if stage.now == time { found = stage }
  })

  found
}

fn Stage.new(scene: Scene) -> Stage {
  claim result.now == -1 and result.carriers.holds == no_holds(scene)

  figures = scene.cutouts.map(cutout => Figure(cutout))
  motions = scene.cutouts.map(cutout => Motion {
    previous: Pose { position: cutout.start },
    hands: cutout.arms.map(arm => HandMotion(arm)),
  })

  var solids = List<Size>()
  for thing, cutout in scene.cutouts {
    if cutout.deck is some(deck) and deck.is_solid { solids.push(thing) }
  }

  Stage {
    world: scene.world,
    cutouts: scene.cutouts,
    now: -1,
    figures,
    carriers: Carriers(figures.size),
    motions,
    solids,
  }
}

// What a thing's own movements are measured from: its carrier, or else the stage.
fn Stage.frame_of(self, thing: Size) -> Pose {
  hold = @carriers.holds[thing] else return Pose { position: origin }
  @figures[hold.carrier].pose
}

// This is over the stage, so it includes what every carrier beneath the thing adds.
fn Stage.speed_of(self, thing: Size) -> Speed {
  Speed.between(@motions[thing].previous, @figures[thing].pose)
}

// Makes the changes of carrier that nobody wrote.
fn Stage.meet_solids(edit self) {
  proved require @all_follow_carriers()
  claim @all_follow_carriers() and @has_same_past(old self)
  claim (old self).only_lands_or_falls(@carriers.holds) and @has_no_steep_riders()
  claim if has_no_solids(@cutouts) { identical(self, old self) }

  if @solids.is_empty() { return }
  @forget_falls()
  @land_things()
  @drop_riders()
}
