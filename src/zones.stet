// The zones that a joint should keep out of, and its visit to one between two samples.
import ./arm { Arm, Joint, Kind, Margin, Side, joint_count }
import ./crossing { Angle, Point, meeting_time }
import ./instant { Instant }

// The angles that leave a joint at most `width` of room. A limit and its warning both measure room
// from the soft limit, which is `origin`. The flip band has no side, and measures it from zero.
pub data Zone { joint: Joint, kind: Kind, side: Side?, origin: Angle, width: Margin }

// Time in a zone. `margin` is the least room, and `time` is the earliest moment that had it.
pub data Span { start: Instant, end: Instant, time: Instant, margin: Int }

// Lists an arm's zones in the order of their rows.
pub fn of_arm(arm: Arm) -> List<Zone> {
  var all = List<Zone>()
  for joint in 1..=joint_count {
    for kind in Kind.all {
      if not arm.has_kind(joint, kind) { continue }
      all.push(Zone.of(arm, joint, kind, :lower))
      if kind is not :flip { all.push(Zone.of(arm, joint, kind, :upper)) }
    }
  }

  all
}

// Both sides of the flip band give the same zone.
pub fn Zone.of(arm: Arm, joint: Joint, kind: Kind, side: Side) -> Zone {
  limits = arm.limits(joint)
  origin = if side is :lower { limits.min } else { limits.max }
  match kind {
    :limit => Zone { joint, kind, side, origin, width: 0 }
    :warning => Zone { joint, kind, side, origin, width: limits.margin }
    :flip => Zone { joint, kind, side: none, origin: 0, width: arm.flip_band }
  }
}

fn Zone.room(self, angle: Angle) -> Int {
  match @side {
    some(:lower) => angle - @origin
    some(:upper) => @origin - angle
    none => (angle - @origin).abs()
  }
}

pub fn Zone.has(self, angle: Angle) -> Bool { @room(angle) <= @width }

// Returns the zone's own side or, for the flip band, the side of zero that this angle is on.
pub fn Zone.side_at(self, angle: Angle) -> Side {
  @side else if angle < @origin { :lower } else { :upper }
}

// Returns the part of the straight line between two samples that's in the zone, if any. A log's
// first sample has none before it, and is given as both.
pub fn Zone.visit(self, from: Point, to: Point) -> Span? {
  require from.time < to.time or from == to

  (time, margin) = @closest(from, to)
  if margin > @width { return none }
  Span {
    start: if @has(from.angle) { Instant.at(from.time) } else { @edge_time(from, to, from.angle) },
    end: if @has(to.angle) { Instant.at(to.time) } else { @edge_time(from, to, to.angle) },
    time,
    margin,
  }
}

// Returns the earliest moment with the least room between two samples, and that room.
fn Zone.closest(self, from: Point, to: Point) -> (Instant, Int) {
  if @side is none and min(from.angle, to.angle) < @origin < max(from.angle, to.angle) {
    return (meeting_time(from, to, @origin), 0)
  }

  nearer = if @room(to.angle) < @room(from.angle) { to } else { from }
  (Instant.at(nearer.time), @room(nearer.angle))
}

// Returns when the joint is on the edge of the zone that faces the angle `outside`.
fn Zone.edge_time(self, from: Point, to: Point, outside: Angle) -> Instant {
  meeting_time(from, to, if outside < @origin { @origin - @width } else { @origin + @width })
}
