// Facts about the cues of a scene, which follow from the terms in rules.stet.
part of stage

proof fn count_cues(cues: [Cue], time: Int, next: Int) {
  require is_split_at(cues, time, next)

  claim if is_in_order(cues) { cues_until(cues, time) == next }
}

// So with no solid deck, the carriers stay just what all the cues so far have made them.
pub proof fn only_cues_change_carriers(scene: Scene, last: Stage, met: [Hold?], stage: Stage) {
  require is_in_order(scene.cues), has_no_solids(scene.cutouts)
  require stage.accounts_for_carriers(scene, last, met)
  require last.carriers.holds
    == holds_since(no_holds(scene), scene.cues, 0, cues_until(scene.cues, last.now))

  claim stage.carriers.holds
    == holds_since(no_holds(scene), scene.cues, 0, cues_until(scene.cues, stage.now))

  (first, end) = (cues_until(scene.cues, last.now), cues_until(scene.cues, stage.now))
  prove met == last.carriers.holds
  join_cues(no_holds(scene), scene.cues, first, end)
}

proof fn join_cues(holds: [Hold?], cues: [Cue], middle: Int, end: Int) {
  require 0 <= middle <= end <= cues.size

  claim holds_since(holds_since(holds, cues, 0, middle), cues, middle, end)
    == holds_since(holds, cues, 0, end)

  if end > middle { join_cues(holds, cues, middle, end - 1) }
}
