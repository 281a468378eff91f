// A recording of the stage. A still picture is a film with one frame.
import ./figure { Figure }
import ./scene { Scene }
import ./stage { Stage, play, stage_at }
import ./ticks { Tick }
import ./track { Track }

// How far the picture may stray from the stage, in stage units, degrees and widths.
const place_tolerance = 0.05
const angle_tolerance = 0.02
const facing_tolerance = 0.001

// There's a reel for each of the scene's cutouts.
pub data Film { reels: List<Reel> }

pub data Reel { position: Track, angle: Track, scale: Track }

pub fn Film.of_scene(scene: Scene) -> Film {
  var film = Film.blank(scene)
  play(scene, stage => film.record(stage))
  film
}

// Returns none if the scene is over by then.
pub fn Film.of_moment(scene: Scene, time: Tick) -> Film? {
  var film = Film.blank(scene)
  film.record(try stage_at(scene, time))
  film
}

fn Film.blank(scene: Scene) -> Film { Film { reels: scene.cutouts.map(_ => Reel.blank()) } }

fn Film.record(edit self, stage: Stage) {
  for thing, edit reel in @reels { reel.record(stage.now, stage.figures[thing]) }
}

fn Reel.blank() -> Reel {
  Reel {
    position: Track(place_tolerance),
    angle: Track(angle_tolerance),
    scale: Track(facing_tolerance),
  }
}

fn Reel.record(edit self, now: Tick, figure: Figure) {
  @position.record(now, [figure.pose.position.x, figure.pose.position.y])
  @angle.record(now, [figure.pose.angle])
  @scale.record(now, [figure.facing, 1.0])
}
