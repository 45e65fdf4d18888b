// Where the whole arm is at a moment between two samples. A pose is only shown to the user. Events
// never depend on one, since floats can't hold their exact fractions.
import ./arm { joint_count }
import ./crossing { Angle }

// The six joint angles, in thousandths of a degree.
pub data Pose { angles: [F64; joint_count] }

Pose is vector

pub fn Pose.of(angles: [Angle; joint_count]) -> Pose {
  var pose = Pose { angles: [0.0; joint_count] }
  for index, angle in angles { pose.angles[index] = F64(angle) }
  pose
}

// Returns the pose that's `share` of the way from this one to `to`.
pub fn Pose.toward(self, to: Pose, share: F64) -> Pose { self + (to - self) * share }

// Rounds each angle to the log's own unit.
pub fn Pose.rounded(self) -> List<Int> {
  @angles.map(angle => angle.round().to_int() else panic("a pose is between two samples"))
}
