// The samples of a log, and what the arm is doing between two of them.
import ./arm { Joint, joint_count }
import ./crossing { Angle, Point }
import ./instant { Instant }
import ./pose { Pose }

// `program` and `line` are none while no program is running, as when the arm is jogged by hand.
pub data Sample { time: Int, angles: [Angle; joint_count], program: Text?, line: Int? }

pub fn Sample.point(self, joint: Joint) -> Point {
  claim result.time == @time and result.angle == @angles[joint - 1]

  Point { time: @time, angle: @angles[joint - 1] }
}

// A sample's program and line hold until the next sample's time.
pub fn running_at(time: Instant, from: Sample, to: Sample) -> read Sample {
  if time.whole < to.time { from } else { to }
}

pub inline fn pose_at(time: Instant, from: Sample, to: Sample) -> Pose {
  Pose.of(from.angles).toward(Pose.of(to.angles), time.share_of(from.time, to.time))
}
