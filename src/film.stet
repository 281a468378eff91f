// A recording of the stage. A still picture is a film with one frame.
import ./figure { Figure }
import ./geometry { mirrored, point }
import ./physics { wave_shift }
import ./scene { Cutout, Scene }
import ./stage { Stage, play, stage_at }
import ./ticks { Tick }
import ./track { Track }

// How far the picture may stray from the stage, in stage units, degrees and widths.
const place_tolerance = 0.05
const angle_tolerance = 0.02
const leg_tolerance = 0.5
const facing_tolerance = 0.001

pub data Film {
  reels: List<Reel>,  // There's one for each of the scene's cutouts.
  waves: Track,       // This is how far the water has slid.
}

pub data Reel {
  position: Track,
  angle: Track,
  scale: Track,
  arms: List<ArmReel>,
  legs: List<Track>,
}

// The curve has three points: the shoulder, the elbow that it bends toward, and the hand.
pub data ArmReel { curve: Track, hand: Track }

// The elbow hangs by this share of the reach that isn't in use.
const sag = 0.45

pub fn Film.of_scene(scene: Scene) -> Film {
  var film = Film.blank(scene)
  play(scene, stage => film.record(stage))
  film
}

// Returns none if the scene is over by then.
pub fn Film.of_moment(scene: Scene, time: Tick) -> Film? {
  var film = Film.blank(scene)
  film.record(try stage_at(scene, time))
  film
}

fn Film.blank(scene: Scene) -> Film {
  Film { reels: scene.cutouts.map(cutout => Reel.blank(cutout)), waves: Track(place_tolerance) }
}

fn Film.record(edit self, stage: Stage) {
  @waves.record(stage.now, [wave_shift(stage.now)])
  for thing, edit reel in @reels {
    reel.record(stage.now, stage.cutouts[thing], stage.figures[thing])
  }
}

fn Reel.blank(cutout: Cutout) -> Reel {
  Reel {
    position: Track(place_tolerance),
    angle: Track(angle_tolerance),
    scale: Track(facing_tolerance),
    legs: cutout.legs.map(_ => Track(leg_tolerance)),
    arms: cutout.arms.map(_ => ArmReel {
      curve: Track(place_tolerance),
      hand: Track(place_tolerance),
    }),
  }
}

fn Reel.record(edit self, now: Tick, cutout: Cutout, figure: Figure) {
  @position.record(now, [figure.pose.position.x, figure.pose.position.y])
  @angle.record(now, [figure.pose.angle])
  @scale.record(now, [figure.facing, 1.0])
  for number, edit leg in @legs {
    leg.record(now, [if number % 2 == 0 { figure.leg_angle } else { -figure.leg_angle }])
  }

  for number, arm in cutout.arms {
    (shoulder, offset) = (mirrored(arm.shoulder, figure.facing), figure.hands[number])
    elbow = shoulder + offset / 2.0 + point(0.0, sag * (arm.reach - offset.length()))
    hand = shoulder + offset
    @arms[number].curve.record(now, [shoulder.x, shoulder.y, elbow.x, elbow.y, hand.x, hand.y])
    @arms[number].hand.record(now, [hand.x, hand.y])
  }
}
