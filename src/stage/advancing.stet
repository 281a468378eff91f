// Moves everything on by a tick.
part of stage

// Everything moves after what it follows: a body after its carrier, a giving hand after the body
// that it gives to, and a fetching hand last.
fn Stage.advance(edit self, now: Tick) {
  claim identical(@carriers, old @carriers) and @now == now
  claim @remembers(old @figures) and @has_same_released(old self)
  claim @all_follow_carriers()

  @now = now
  for thing in 0..@figures.size {
    invariant @has_same_released(old self)
    invariant every done in 0..thing {
      identical(@motions[done].previous, (old @figures)[done].pose)
    }

    invariant every later in thing..@figures.size {
      identical(@figures[later], (old @figures)[later])
    }

    @move_by_itself(thing)
  }

  _ = @move_hands(:resting)
  order = @carriers.carriers_first()
  if @count_hands(:setting_down) > 0 {
    @carry_along(order)
    _ = @move_hands(:setting_down)
  }

  @move_followers(order)
}

// Moves what's carried, and the hands that have to meet it exactly. Each goes to a place that the
// others decide, so a landing can do this again in the same tick.
//
// A hand that's setting a thing down isn't among them. It aims from where it has brought the thing,
// so each landing anywhere on the stage would move it further. `put_on` lets it trail its deck.
fn Stage.move_followers(edit self, carriers_first: [Size]) {
  proved require @carriers.is_carriers_first(carriers_first)
  claim @all_follow_carriers()

  @carry_along(carriers_first)
  @move_offering_hands(carriers_first)
  _ = @move_hands(:fetching)
}

// A giver or a taker may itself be in a giving hand, so offers are made again until they settle.
// `bring` lets no hands chase each other in a circle, so each round settles at least one more.
fn Stage.move_offering_hands(edit self, carriers_first: [Size]) {
  proved require @carriers.is_carriers_first(carriers_first) and @all_follow_carriers()
  claim @all_follow_carriers()

  for _ in 0..@count_hands(:offering) {
    invariant @all_follow_carriers()

    has_moved = @move_hands(:offering)
    @carry_along(carriers_first)
    if not has_moved { break }
  }
}

// A thing that's carried gets its new pose later, once its carrier has one.
fn Stage.move_by_itself(edit self, thing: Size) {
  edit figure = @figures[thing]
  edit motion = @motions[thing]
  motion.previous = figure.pose
  if @carriers.holds[thing] is none {
    if edit motion.course is :loose(flight) {
      physics.drift(@world, @cutouts[thing], @now, edit figure.pose, edit flight)
    }

    figure.pose = motion.moved_on(figure.pose, 0.0, @now)
  }

  figure.facing = motion.facing.at(@now)

  // Legs trail the walk a little, so that they don't snap together if it's cut short.
  leg_angle = if motion.course is :traveling(travel) { travel.leg_angle(@now) } else { 0.0 }
  figure.leg_angle += (leg_angle - figure.leg_angle) / 4.0
}

// Adds a tick of the thing's own move and turn. The move is along axes that have this angle.
fn Motion.moved_on(self, pose: Pose, axes: F64, now: Tick) -> Pose {
  var position = pose.position
  if @course is :traveling(travel) { position += rotated(travel.delta(now), axes) }
  Pose { position, angle: pose.angle + @turn.delta(now) }
}

// This starts from where things were a tick ago, so it can be done again after a hand has moved.
fn Stage.carry_along(edit self, carriers_first: [Size]) {
  proved require @carriers.is_carriers_first(carriers_first)
  claim @all_follow_carriers()

  for at, thing in carriers_first {
    invariant every done in 0..at { @follows_carrier(carriers_first[done]) }

    if @carriers.holds[thing] is some(hold) { @follow_carrier(thing, hold) }
  }
}

fn Stage.follow_carrier(edit self, thing: Size, hold: Hold) {
  proved require @carriers.holds.get(thing) == some(some(hold))
  claim @follows_carrier(thing)
  claim every other in 0..@figures.size {
    if (old self).follows_carrier(other) and not @carriers.carries(thing, other) {
      @follows_carrier(other)
    }
  }

  (from, to) = (@motions[hold.carrier].previous, @figures[hold.carrier].pose)
  motion = @motions[thing]
  @figures[thing].pose = motion.moved_on(motion.previous.carried(from, to), to.angle, @now)
  if @hand_holding(thing) is some(hand) { @figures[thing].pose.position += @way_into(hand, thing) }
}
