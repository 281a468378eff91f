// Lists who is carrying what, each time that it changes.
import ./carriers { Hold }
import ./scene { Cutout, Scene }
import ./stage { play }
import ./ticks { in_seconds }

pub fn list_changes(scene: Scene) -> Text {
  var text = "", holds: List<Hold?> = List.filled(scene.cutouts.size, none)
  play(scene, stage => {
    for thing, hold in stage.carriers.holds {
      if hold == holds[thing] { continue }
      holds[thing] = hold
      name = scene.cutouts[thing].name
      text += "{in_seconds(stage.now)} s: {name} is {describe(hold, scene.cutouts)}\n"
    }
  })

  text
}

fn describe(hold: Hold?, cutouts: [Cutout]) -> Text {
  Hold { carrier, hand } = hold else return "on its own"
  cutout = cutouts[carrier]
  match hand {
    some(arm) => "held by {cutout.name} ({cutout.arms[arm].name})"
    none => "aboard {cutout.name}"
  }
}
