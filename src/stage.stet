// Plays a scene, a tick at a time.
import ./carriers { Carriers, Hold, is_in_hand }
import ./contact { Contact }
import ./decks {
  Approach, Crossing, check_tilt, end_passed, end_toward, is_too_steep, is_well_above, on_deck,
}
import ./figure { Figure }
import ./geometry { Point, Pose, mirrored, origin, point, rotated, slack, tilt }
import ./ground { Way }
import ./physics { Flight }
import ./refusal { Reason, Refusal, check_reach }
import ./scene { Arm, Cue, Cutout, Deck, Gait, Goal, Hand, Scene, World, is_in_order }
import ./takers { are_well_chosen, holders_after, is_well_chosen }
import ./ticks { Span, Tick, Tween, ease, tick_seconds }
import ./travel { Speed, Stretch, Travel, quickest_step }

part stage/falling, stage/giving, stage/hands, stage/landing, stage/riding, stage/rules

// Each list but `solids` has an item for each of the scene's cutouts.
pub type Stage {
  world: World,
  pub readonly cutouts: List<Cutout>,
  pub readonly now: Tick,  // This is -1 before the first frame.
  pub readonly figures: List<Figure>,
  pub readonly carriers: Carriers,
  motions: List<Motion>,
  solids: List<Size>,  // These are the cutouts with solid decks, in the order written.
}
  claim @figures.size == @motions.size == @carriers.holds.size == @cutouts.size
  claim every solid in @solids { solid < @cutouts.size and is_solid(@cutouts[solid]) }
  claim every thing, cutout in @cutouts {
    if is_solid(cutout) { @solids.has(thing) }
  }
  // A fetching hand is empty, so it can move last and leave nothing behind.
  claim every thing in 0..@carriers.holds.size { not is_fetching(@motions, @carriers.holds[thing]) }

// What a thing is doing by itself, apart from being carried.
type Motion {
  previous: Pose,  // This is where it was a tick ago.
  course: Course = :still,
  turn: Tween = Tween.constant(0.0),
  facing: Tween = Tween.constant(1.0),
  hands: List<HandMotion>,
  fallen_from: List<Size> = [],  // It has yet to get well above these solid decks.
}

type Course = still | traveling(Travel) | loose(Flight)

// Shows `watch` the stage at every tick, once that tick's cues have been performed. If one is
// refused, the last stage that it's shown is the one that refused it.
pub fn play(scene: Scene, watch: fn(Stage)) {
  // With no arm named, the hand that takes is the first that's really empty at that moment.
  claim before Stage.perform(current, cue) {
    if are_well_chosen(scene.cues, scene.cutouts) {
      is_well_chosen(cue, holders_in(current.carriers.holds), scene.cutouts)
    }
  }

  // So a refusal for a full hand means that it was named, or that they were all full.
  claim if are_well_chosen(scene.cues, scene.cutouts)
      and fails Refusal { cue, reason: :hand_full } {
    cue.taker() is some(taker) and taker.choice is not :first_empty
  }

  var stage = Stage(scene), next = 0
  for now in 0..=scene.end() {
    // `next` counts the cues that have been performed, which are those from before now.
    invariant if has_no_solids(scene.cutouts) { stage.carriers.holds == holds_told(scene, next) }
    invariant holders_in(stage.carriers.holds) == holders_after(scene.cues[..next], scene.cutouts)
    invariant if is_in_order(scene.cues) {
      every i, cue in scene.cues { (i < next) == (cue.span.start < now) }
    }

    spec before = stage
    spec first = next
    stage.prepare(scene.cues[next..])
    stage.advance(now)
    stage.meet_solids()
    spec met = stage.carriers.holds
    while scene.cues.get(next) is some(cue) and cue.span.start == now {
      invariant if has_no_solids(scene.cutouts) { stage.carriers.holds == holds_told(scene, next) }
      invariant holders_in(stage.carriers.holds) == holders_after(scene.cues[..next], scene.cutouts)
      invariant stage.carriers.holds == holds_since(met, scene.cues, first, next)
      invariant stage.now == now and stage.has_no_steep_riders()
      invariant stage.remembers(before.figures)
      invariant if is_in_order(scene.cues) {
        every i, each in scene.cues {
          if i < next { each.span.start <= now } else { each.span.start >= now }
        }
      }

      stage.perform(cue) catch reason {
        watch(stage)
        fail Refusal { cue, reason }
      }

      next += 1
    }

    prove if is_in_order(scene.cues) {
      scene.cues.count(cue => cue.span.start < stage.now) == first
        and scene.cues.count(cue => cue.span.start <= stage.now) == next
    } by {
      count_cues(scene.cues, stage.now, first, next)
    }

    show(scene, stage, proof_only(before), proof_only(met), watch)
  }
}

// What's proved of every tick that's drawn or listed. It's given the stage of a tick ago, and the
// holds between this tick's falls and its cues.
fn show(
  scene: Scene,
  stage: Stage,
  before: ProofOnly<Stage>,
  met: ProofOnly<List<Hold?>>,
  watch: fn(Stage),
) {
  // Speeds are measured from the frame that really came before.
  proved require stage.remembers(before.figures)

  // With no solid deck, the carriers are just what the cues so far have made them.
  proved require if is_in_order(scene.cues) and has_no_solids(scene.cutouts) {
    stage.carriers.holds == holds_told(scene, scene.cues.count(cue => cue.span.start <= stage.now))
  }

  // In any scene, they're just what landings, falls and then this tick's cues have made them.
  proved require before.only_lands_or_falls(met)
  proved require if is_in_order(scene.cues) {
    stage.carriers.holds == holds_since(
      met,
      scene.cues,
      scene.cues.count(cue => cue.span.start < stage.now),
      scene.cues.count(cue => cue.span.start <= stage.now),
    )
  }

  proved require stage.has_no_steep_riders()

  watch(stage)
}

// The rest of the scene is played too, so that a mistake in it is still reported.
pub fn stage_at(scene: Scene, time: Tick) -> Stage? {
  var found: Stage? = none
  play(scene, stage => {
    if stage.now == time { found = stage }
  })

  found
}

fn Stage.new(scene: Scene) -> Stage {
  figures = scene.cutouts.map(cutout => Figure(cutout))
  motions = scene.cutouts.map(cutout => Motion {
    previous: Pose { position: cutout.start },
    hands: cutout.arms.map(arm => HandMotion(arm)),
  })

  var solids = List<Size>()
  for thing, cutout in scene.cutouts {
    if cutout.deck is some(deck) and deck.is_solid { solids.push(thing) }
  }

  Stage {
    world: scene.world,
    cutouts: scene.cutouts,
    now: -1,
    figures,
    carriers: Carriers(figures.size),
    motions,
    solids,
  }
}

// What a thing's own movements are measured from: its carrier, or else the stage.
fn Stage.frame_of(self, thing: Size) -> Pose {
  hold = @carriers.holds[thing] else return Pose { position: origin }
  @figures[hold.carrier].pose
}

// This is over the stage, so it includes what every carrier beneath the thing adds.
fn Stage.speed_of(self, thing: Size) -> Speed {
  Speed.between(@motions[thing].previous, @figures[thing].pose)
}

// Everything moves after what it follows: a body after its carrier, a giving hand after the body
// that it gives to, and a fetching hand last.
fn Stage.advance(edit self, now: Tick) {
  claim identical(@carriers, old @carriers) and @now == now
  claim @remembers(old @figures) and @has_same_released(old self)
  claim @all_follow_carriers()

  @now = now
  for thing in 0..@figures.size {
    invariant @has_same_released(old self)
    invariant every done in 0..thing {
      identical(@motions[done].previous, (old @figures)[done].pose)
    }

    invariant every later in thing..@figures.size {
      identical(@figures[later], (old @figures)[later])
    }

    @move_by_itself(thing)
  }

  _ = @move_hands(:resting)
  order = @carriers.carriers_first()
  @carry_along(order)
  @move_giving_hands(order)
  _ = @move_hands(:fetching)
}

// A thing that's carried gets its new pose later, once its carrier has one.
fn Stage.move_by_itself(edit self, thing: Size) {
  edit figure = @figures[thing]
  edit motion = @motions[thing]
  motion.previous = figure.pose
  if @carriers.holds[thing] is none {
    if edit motion.course is :loose(flight) {
      physics.drift(@world, @cutouts[thing], @now, edit figure.pose, edit flight)
    }

    figure.pose = motion.moved_on(figure.pose, 0.0, @now)
  }

  figure.facing = motion.facing.at(@now)

  // Legs trail the walk a little, so that they don't snap together if it's cut short.
  leg_angle = if motion.course is :traveling(travel) { travel.leg_angle(@now) } else { 0.0 }
  figure.leg_angle += (leg_angle - figure.leg_angle) / 4.0
}

// Adds a tick of the thing's own move and turn. The move is along axes that have this angle.
fn Motion.moved_on(self, pose: Pose, axes: F64, now: Tick) -> Pose {
  var position = pose.position
  if @course is :traveling(travel) { position += rotated(travel.delta(now), axes) }
  Pose { position, angle: pose.angle + @turn.delta(now) }
}

// This starts from where things were a tick ago, so it can be done again after a hand has moved.
fn Stage.carry_along(edit self, carriers_first: [Size]) {
  proved require @carriers.is_carriers_first(carriers_first)
  claim @all_follow_carriers()

  for at, thing in carriers_first {
    invariant every done in 0..at { @follows_carrier(carriers_first[done]) }

    if @carriers.holds[thing] is some(hold) { @follow_carrier(thing, hold) }
  }
}

fn Stage.follow_carrier(edit self, thing: Size, hold: Hold) {
  proved require @carriers.holds.get(thing) == some(some(hold))
  claim @follows_carrier(thing)
  claim every other in 0..@figures.size {
    if (old self).follows_carrier(other) and not @carriers.carries(thing, other) {
      @follows_carrier(other)
    }
  }

  (from, to) = (@motions[hold.carrier].previous, @figures[hold.carrier].pose)
  motion = @motions[thing]
  @figures[thing].pose = motion.moved_on(motion.previous.carried(from, to), to.angle, @now)
  if @hand_holding(thing) is some(hand) { @figures[thing].pose.position += @way_into(hand, thing) }
}

// Makes the changes of carrier that nobody wrote.
fn Stage.meet_solids(edit self) {
  proved require @all_follow_carriers()
  claim @all_follow_carriers() and @has_same_past(old self)
  claim (old self).only_lands_or_falls(@carriers.holds) and @has_no_steep_riders()
  claim if has_no_solids(@cutouts) { identical(self, old self) }

  if @solids.is_empty() { return }
  @forget_falls()
  @land_things()
  @drop_riders()
}

fn Stage.perform(edit self, cue: Cue) {
  // Nothing jumps. A cue only decides how things will move in later ticks.
  claim identical(@figures, old @figures) and @now == old @now
  claim every thing in 0..@motions.size {
    identical(@motions[thing].previous, (old @motions)[thing].previous)
  }

  // An event gives its one thing the carrier that it names. Any other cue changes no carrier, and
  // nor does one that's refused.
  claim @carriers.holds
    == if succeeds { holds_after(old @carriers.holds, cue) } else { old @carriers.holds }

  // A handover puts the item in the taker's hand, and changes no other carrier. That hand is
  // already on the item's grip, so the item has no gap to close in the next tick either.
  claim if succeeds and cue.action is :hand_over(item, taker) | :pick_up(item, taker) {
    @carriers.holds == (old @carriers.holds).with_item_at(item, hold_in(taker.hand))
      and (old self).way_into(taker.hand, item).length() <= 2.0 * hair
      and (old self).distance_to(taker.hand, item) <= (old self).reach_of(taker.hand) + hair
  }

  // A released thing starts off with the speed that it had over the last tick.
  claim if succeeds and released_by(cue) is some(thing) {
    @motions[thing].course is :loose(flight)
      and is_speed_between(flight.speed, @motions[thing].previous, @figures[thing].pose)
  }

  // If the two arms can't meet, it's refused with the distance between their shoulders.
  claim if cue.action is :hand_over(item, taker)
      and (old self).hand_of(cue.subject, item) is some(giver) {
    distance = ((old self).shoulder_of(taker.hand) - (old self).shoulder_of(giver)).length()
    if distance > (old self).reach_of(giver) + (old self).reach_of(taker.hand) + hair {
      fails Reason.beyond_reach(reported, _) and reported == distance
    }
  }

  // A handover is never refused with any other distance, or when the two arms can meet.
  claim if cue.action is :hand_over(item, taker) and fails Reason.beyond_reach(distance, reach) {
    (old self).hand_of(cue.subject, item) is some(giver)
      and identical(
        distance,
        ((old self).shoulder_of(taker.hand) - (old self).shoulder_of(giver)).length(),
      )
      and identical(reach, (old self).reach_of(giver) + (old self).reach_of(taker.hand))
      and not distance <= reach + hair
  }

  // Nothing gets onto a deck that's too steep, and nothing else is refused as too steep.
  claim if succeeds and cue.action is :board(carrier) | :put_on(_, carrier) { not @sheds(carrier) }
  claim if fails Reason.too_steep(_) {
    cue.action is :board(carrier) | :put_on(_, carrier) and @sheds(carrier)
  }

  // A full hand takes nothing, and nothing else is refused as full.
  claim if succeeds and cue.taker() is some(taker) { not (old self).is_full(taker.hand) }
  claim if fails Reason.hand_full {
    cue.taker() is some(taker) and (old self).is_full(taker.hand)
  }

  claim if fails Reason.would_carry_itself { would_close_ring(old @carriers, cue) }

  // Whatever is carried can fall off, and whatever is held can be let go by its holder.
  claim if cue.action is :fall_off {
    succeeds == ((old @carriers.holds).get(cue.subject) is some(some(_)))
  }

  claim if cue.action is :let_go(item) {
    succeeds
      == ((old @carriers).carries(cue.subject, item) and is_in_hand((old @carriers.holds)[item]))
  }

  // A hand in mid-swing is left just as it was by any cue that doesn't need it, even by one that
  // takes away what it holds.
  claim every owner in 0..@motions.size {
    every arm, motion in (old @motions)[owner].hands {
      if is_mid_swing(motion, @now) and not (old self).needs(cue, Hand { owner, arm }) {
        identical(@motions[owner].hands[arm], motion)
      }
    }
  }

  match cue.action {
    :move(gait, goal) => @start_move(cue, gait, goal)
    :turn_to(angle) => @turn_to(cue, angle)
    :turn_by(angle) => @turn_by(cue, angle)
    :turn_around => @turn_around(cue)
    :board(carrier) => @board(cue, carrier)
    :step_off(foothold) => @step_off(cue, foothold)
    :fall_off => @release(cue.subject)
    :swing(hand, to) => @swing(hand, to, cue.span)
    :pick_up(item, taker) => @pick_up(taker.hand, item)
    :let_go(item) => @let_go(cue.subject, item)
    :hand_over(item, taker) => @hand_over(cue.subject, item, taker.hand)
    :put_on(item, carrier) => @put_on(cue.subject, item, carrier)
  }
}

// Any movement that the thing was making ends, since it was measured from the old carrier.
fn Stage.change_carrier(edit self, thing: Size, hold: Hold?) {
  proved require if is_in_hand(hold) { not @carriers.holds.has(hold) }
  proved require not is_fetching(@motions, hold)
  claim @has_same_swings(old self)

  if @hand_holding(thing) is some(hand) and not @is_swinging(hand) { @send_back(hand) }
  @carriers.set(thing, hold) catch _ { fail Reason.would_carry_itself }
  @motions[thing].course = :still
  @motions[thing].turn = Tween.constant(0.0)
}

fn Stage.release(edit self, thing: Size) {
  claim if succeeds {
    @carriers.holds[thing] is none
      and @motions[thing].course is :loose(flight)
      and identical(flight.speed, (old self).speed_of(thing))
  }

  if @carriers.holds[thing] is none { fail Reason.not_carried }
  if @solid_under(thing) is some(solid) { @motions[thing].fallen_from.push_unique(solid) }
  @change_carrier(thing, none)
  @motions[thing].course = :loose(Flight { speed: @speed_of(thing) })
}

fn Stage.start_move(edit self, cue: Cue, gait: Gait, goal: Goal) {
  if @hand_holding(cue.subject) is not none { fail Reason.in_hand }
  shift = match goal {
    :to(place) => place - @frame_of(cue.subject).from_stage(@figures[cue.subject].pose.position)
    :by(amount) => amount
  }

  stretch = Stretch { span: cue.span, gait, shift }
  edit course = @motions[cue.subject].course
  course = :traveling(match course {
    :traveling(travel) if goal is :to(_) => travel.then_to(stretch)
    :traveling(travel) => travel.then_by(stretch)
    :still | :loose(_) => Travel.moving(stretch)
  })
}

// This goes the short way, since the author can't know how often a falling thing has tumbled.
fn Stage.turn_to(edit self, cue: Cue, angle: F64) {
  from = @figures[cue.subject].pose.angle - @frame_of(cue.subject).angle
  @turn_by(cue, tilt(angle - from))
}

fn Stage.turn_by(edit self, cue: Cue, angle: F64) {
  @motions[cue.subject].turn = Tween { span: cue.span, from: 0.0, to: angle }
}

fn Stage.turn_around(edit self, cue: Cue) {
  edit facing = @motions[cue.subject].facing
  facing = Tween { span: cue.span, from: facing.at(@now), to: -facing.to }
}
