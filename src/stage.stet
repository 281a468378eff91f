// Plays a scene, a tick at a time.
import ./figure { Figure }
import ./scene { Cue, Cutout, Gait, Goal, Scene }
import ./ticks { Tick, Tween }
import ./travel { Travel }

// Each list has an item for each of the scene's cutouts.
pub type Stage {
  cutouts: List<Cutout>,
  pub readonly now: Tick,
  pub readonly figures: List<Figure>,
  motions: List<Motion>,
}

// What a thing is doing by itself, apart from being carried.
type Motion {
  course: Course = :still,
  turn: Tween = Tween.constant(0.0),
  facing: Tween = Tween.constant(1.0),
}

type Course = still | traveling(Travel)

// Shows `watch` the stage at every tick, once that tick's cues have been performed.
pub fn play(scene: Scene, watch: fn(Stage)) {
  var stage = Stage(scene), next = 0
  for now in 0..=scene.end() {
    stage.advance(now)
    while scene.cues.get(next) is some(cue) and cue.span.start == now {
      stage.perform(cue)
      next += 1
    }

    watch(stage)
  }
}

// The rest of the scene is played too, so that a mistake in it is still reported.
pub fn stage_at(scene: Scene, time: Tick) -> Stage? {
  var found: Stage? = none
  play(scene, stage => {
    if stage.now == time { found = stage }
  })

  found
}

fn Stage.new(scene: Scene) -> Stage {
  figures = scene.cutouts.map(cutout => Figure(cutout))
  motions = figures.map(_ => Motion {})
  Stage { cutouts: scene.cutouts, now: 0, figures, motions }
}

fn Stage.advance(edit self, now: Tick) {
  @now = now
  for thing in 0..@figures.size { @move_body(thing) }
}

fn Stage.move_body(edit self, thing: Size) {
  var pose = @figures[thing].pose
  if @motions[thing].course is :traveling(travel) { pose.position += travel.step(@now) }
  pose.angle += @motions[thing].turn.step(@now)
  @figures[thing].pose = pose
  @figures[thing].facing = @motions[thing].facing.at(@now)
}

fn Stage.perform(edit self, cue: Cue) {
  match cue.action {
    :move(gait, goal) => @start_move(cue, gait, goal)
    :turn(angle) => @start_turn(cue, angle)
    :turn_around => @turn_around(cue)
  }
}

fn Stage.start_move(edit self, cue: Cue, gait: Gait, goal: Goal) {
  shift = match goal {
    :to(place) => place - @figures[cue.subject].pose.position
    :by(amount) => amount
  }

  @motions[cue.subject].course = :traveling(Travel { span: cue.span, gait, shift })
}

fn Stage.start_turn(edit self, cue: Cue, angle: F64) {
  from = @figures[cue.subject].pose.angle
  @motions[cue.subject].turn = Tween { span: cue.span, from, to: angle }
}

fn Stage.turn_around(edit self, cue: Cue) {
  edit facing = @motions[cue.subject].facing
  facing = Tween { span: cue.span, from: facing.at(@now), to: -facing.to }
}
