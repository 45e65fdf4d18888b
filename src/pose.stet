// Where the whole arm is at a moment between two samples. A pose is only shown to the user. Events
// never depend on one, since floats can't hold their exact fractions.
import arrays
import ./arm { joint_count }
import ./crossing { Angle }

// The six joint angles, in thousandths of a degree.
pub data Pose { angles: [F64; joint_count] }

Pose is vector

pub fn Pose.of(angles: [Angle; joint_count]) -> Pose {
  Pose { angles: arrays.map(angles, angle => F64(angle)) }
}

// Returns the pose that's `share` of the way from this one to `end`.
pub fn Pose.toward(self, end: Pose, share: F64) -> Pose { self + (end - self) * share }

// Rounds each angle to the log's own unit.
pub fn Pose.rounded(self) -> [Int; joint_count] {
  arrays.map(@angles, angle => angle.round().to_int() else panic("a pose is between two samples"))
}
