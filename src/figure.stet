import ./geometry { Point, Pose, mirrored }
import ./scene { Cutout }

// All that can be seen of a cutout at one moment. It's measured on the stage, and never from a
// carrier, so a change of carrier has no need to touch it.
pub data Figure {
  pose: Pose,
  facing: F64 = 1.0,     // This is 1 as drawn, -1 when mirrored, and between as it turns around.
  leg_angle: F64 = 0.0,  // Every second leg swings the other way.
  hands: List<Point>,    // Each is measured from its shoulder, and turns with the pose.
}

pub fn Figure.new(cutout: Cutout) -> Figure {
  Figure { pose: Pose { position: cutout.start }, hands: cutout.arms.map(arm => arm.rest) }
}

// Where a point of the cutout's drawing is on the stage.
pub fn Figure.to_stage(self, drawn: Point) -> Point { @pose.to_stage(mirrored(drawn, @facing)) }
