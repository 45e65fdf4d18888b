// An arm's soft limits, and the thresholds that follow from them.
import json { Json }
import ./crossing { Angle, Boundary }

pub const joint_count = 6
const wrist_joint = 5

pub type Joint = Int where 1 <= it <= joint_count
pub type Margin = Angle where it >= 0, "can't be negative"
pub type FlipBand = Angle where it >= 1, "must be at least 1"

// The warnings are `margin` inside each limit. With a margin of 0 there are none.
pub data Limits { min: Angle, max: Angle, margin: Margin }
  where min < max, "min must be below max",
    min + margin < max - margin, "the margins leave no room between min and max"

// The flip band runs from `-flip_band` to `flip_band`.
pub data Arm {
  j1: Limits,
  j2: Limits,
  j3: Limits,
  j4: Limits,
  j5: Limits,
  j6: Limits,
  flip_band: FlipBand,
}

Arm is Json

pub type Kind = limit | warning | flip

// Which end of the joint's range, or which edge of the flip band.
pub type Side = lower | upper

// An angle at which a joint makes an event. `margin` is the room that the joint has left there.
pub data Threshold { joint: Joint, kind: Kind, side: Side, margin: Margin, boundary: Boundary }

pub fn Arm.read(file: [u8]) -> Arm { json.decode_strict<Arm>(file) }

pub fn Arm.limits(self, joint: Joint) -> Limits {
  claim result == match joint {
    1 => @j1
    2 => @j2
    3 => @j3
    4 => @j4
    5 => @j5
    else => @j6
  }

  [@j1, @j2, @j3, @j4, @j5, @j6][joint - 1]
}

// Where each kind of event happens, in the user's terms.
pub spec fn Arm.angle_of(self, joint: Joint, kind: Kind, side: Side) -> Int {
  limits = @limits(joint)
  match (kind, side) {
    (:limit, :lower) => limits.min
    (:limit, :upper) => limits.max
    (:warning, :lower) => limits.min + limits.margin
    (:warning, :upper) => limits.max - limits.margin
    (:flip, :lower) => -@flip_band
    (:flip, :upper) => @flip_band
  }
}

// Whether a move from one angle to another has to make an `enter` event, in the user's terms.
pub spec fn Arm.reaches(self, joint: Joint, kind: Kind, side: Side, from: Int, to: Int) -> Bool {
  Limits { min, max, margin } = @limits(joint)
  match (kind, side) {
    (:limit, :lower) => from > min >= to
    (:limit, :upper) => from < max <= to
    (:warning, :lower) => margin > 0 and from > min + margin >= to
    (:warning, :upper) => margin > 0 and from < max - margin <= to
    (:flip, :lower) => joint == 5 and from < -@flip_band <= to
    (:flip, :upper) => joint == 5 and from > @flip_band >= to
  }
}

// Lists the thresholds in order of joint.
pub fn Arm.thresholds(self) -> List<Threshold> {
  claim every threshold in result { @is_placed_right(threshold) }
  claim every threshold: Threshold {
    if @is_placed_right(threshold) { result.has(threshold) }
  }

  claim every later in 0..result.size {
    every earlier in 0..later { result[earlier].rank() < result[later].rank() }
  }

  claim every joint: Joint, kind: Kind, side: Side {
    if @has_kind(joint, kind) { result.has(@threshold(joint, kind, side)) }
  }

  var all = List<Threshold>()
  for joint in 1..=joint_count {
    for kind in Kind.all {
      if not @has_kind(joint, kind) { continue }
      for side in Side.all { all.push(@threshold(joint, kind, side)) }
    }
  }

  all
}

// A number that differs for each joint, kind and side, and rises with the joint.
pub spec fn Threshold.rank(self) -> Int { 6 * @joint + 2 * Int(@kind) + Int(@side) }

// Whether the arm has this threshold, at this angle, facing this way and with this margin.
pub spec fn Arm.is_placed_right(self, threshold: Threshold) -> Bool {
  Threshold { joint, kind, side, margin, boundary } = threshold
  boundary.angle == @angle_of(joint, kind, side)
    and (boundary.keep_out is :above) == if kind is :flip { side is :lower } else { side is :upper }
    and match kind {
      :limit => margin == 0
      :warning => margin == @limits(joint).margin and margin > 0
      :flip => margin == @flip_band and joint == 5
    }
}

pub fn Arm.has_kind(self, joint: Joint, kind: Kind) -> Bool {
  match kind {
    :limit => true
    :warning => @limits(joint).margin > 0
    :flip => joint == wrist_joint
  }
}

pub fn Arm.threshold(self, joint: Joint, kind: Kind, side: Side) -> Threshold {
  claim result.joint == joint and result.kind == kind and result.side == side

  limits = @limits(joint)
  margin = match kind {
    :limit => 0
    :warning => limits.margin
    :flip => @flip_band
  }

  // Each edge of the flip band is watched by itself, as if all that's behind it were the band.
  boundary = match (kind, side) {
    (:limit | :warning, :lower) => Boundary { angle: limits.min + margin, keep_out: :below }
    (:limit | :warning, :upper) => Boundary { angle: limits.max - margin, keep_out: :above }
    (:flip, :lower) => Boundary { angle: -margin, keep_out: :above }
    (:flip, :upper) => Boundary { angle: margin, keep_out: :below }
  }

  Threshold { joint, kind, side, margin, boundary }
}
