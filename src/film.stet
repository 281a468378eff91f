// A recording of the stage. A still picture is a film with one frame.
import ./figure { Figure }
import ./physics { wave_length, wave_period, wave_shift }
import ./scene { Scene }
import ./stage { Stage, play, stage_at }
import ./ticks { Tick }
import ./track { Track }

// How far the picture may stray from the stage, in stage units, degrees and widths.
const place_tolerance = 0.05
const angle_tolerance = 0.02
const facing_tolerance = 0.001

pub data Film {
  reels: List<Reel>,  // There's one for each of the scene's cutouts.
  waves: Track,  // This is how far the water has slid. It's one wave long, and repeats by itself.
}

pub data Reel { position: Track, angle: Track, scale: Track }

pub fn Film.of_scene(scene: Scene) -> Film {
  var film = Film.blank(scene)
  play(scene, stage => film.record(stage))
  film.waves.record(0, [0.0])
  film.waves.record(wave_period, [wave_length])
  film
}

// Returns none if the scene is over by then.
pub fn Film.of_moment(scene: Scene, time: Tick) -> Film? {
  var film = Film.blank(scene)
  film.record(try stage_at(scene, time))
  film.waves.record(time, [wave_shift(time)])
  film
}

fn Film.blank(scene: Scene) -> Film {
  Film { reels: scene.cutouts.map(_ => Reel.blank()), waves: Track(place_tolerance) }
}

fn Film.record(edit self, stage: Stage) {
  for thing, edit reel in @reels { reel.record(stage.now, stage.figures[thing]) }
}

fn Reel.blank() -> Reel {
  Reel {
    position: Track(place_tolerance),
    angle: Track(angle_tolerance),
    scale: Track(facing_tolerance),
  }
}

fn Reel.record(edit self, now: Tick, figure: Figure) {
  @position.record(now, [figure.pose.position.x, figure.pose.position.y])
  @angle.record(now, [figure.pose.angle])
  @scale.record(now, [figure.facing, 1.0])
}
