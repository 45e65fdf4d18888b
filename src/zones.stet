// The zones that a joint should keep out of, and its visit to one between two samples.
import ./arm { Arm, Joint, Kind, Margin, Side, joint_count }
import ./crossing { Angle, Point, line_meets, meeting_time }
import ./instant { Fraction, Instant, in_order }

// The angles that leave a joint at most `width` of room. A limit and its warning both measure room
// from the soft limit, which is `origin`. The flip band has no side, and measures it from zero.
pub data Zone { joint: Joint, kind: Kind, side: Side?, origin: Angle, width: Margin }

// Time in a zone. `margin` is the least room, and `time` is the earliest moment that had it.
pub data Span { start: Instant, end: Instant, time: Instant, margin: Int }

// The moment that's `part / total` of the way from one sample to the next.
pub spec data Share { part: Int, total: Int } where 0 <= part <= total, total > 0

pub spec fn Share.time(self, from: Point, to: Point) -> Fraction {
  Fraction { top: from.time * @total + (to.time - from.time) * @part, bottom: @total }
}

// The joint's angle at that moment, multiplied by `total`.
spec fn Share.angle(self, from: Point, to: Point) -> Int {
  from.angle * @total + (to.angle - from.angle) * @part
}

// The joint's room at that moment, multiplied by `share.total`.
pub spec fn Zone.room_at(self, from: Point, to: Point, share: Share) -> Int {
  offset = share.angle(from, to) - @origin * share.total
  match @side {
    some(:lower) => offset
    some(:upper) => -offset
    none => offset.abs()
  }
}

pub spec fn Zone.is_in(self, from: Point, to: Point, share: Share) -> Bool {
  @room_at(from, to, share) <= @width * share.total
}

pub spec fn Span.covers(self, moment: Fraction) -> Bool {
  @start.exact().is_at_most(moment) and moment.is_at_most(@end.exact())
}

// Whether the room at this moment is at least `margin`, and more if it's before `time`.
pub spec fn Zone.is_no_worse(
  self,
  time: Instant,
  margin: Int,
  from: Point,
  to: Point,
  share: Share,
) -> Bool {
  if time.exact().is_at_most(share.time(from, to)) {
    @room_at(from, to, share) >= margin * share.total
  } else {
    @room_at(from, to, share) > margin * share.total
  }
}

// Whether a span's time is between these samples, and the joint has just its margin of room then.
pub spec fn Zone.has_margin(self, span: Span, from: Point, to: Point) -> Bool {
  any share: Share { @is_worst(span.time, span.margin, from, to, share) }
}

spec fn Zone.is_worst(
  self,
  time: Instant,
  margin: Int,
  from: Point,
  to: Point,
  share: Share,
) -> Bool {
  time.exact().is_at_most(share.time(from, to))
    and share.time(from, to).is_at_most(time.exact())
    and @room_at(from, to, share) == margin * share.total
}

// Lists an arm's zones in the order of their rows.
pub fn of_arm(arm: Arm) -> List<Zone> {
  claim every zone in result { zone.belongs_to(arm) }
  claim every joint: Joint, kind: Kind, side: Side {
    if arm.has_kind(joint, kind) { result.has(Zone.of(arm, joint, kind, side)) }
  }

  claim every later in 0..result.size {
    every earlier in 0..later { result[earlier].rank() < result[later].rank() }
  }

  var all = List<Zone>()
  for joint in 1..=joint_count {
    for kind in Kind.all {
      if not arm.has_kind(joint, kind) { continue }
      all.push(Zone.of(arm, joint, kind, :lower))
      if kind is not :flip { all.push(Zone.of(arm, joint, kind, :upper)) }
    }
  }

  all
}

// A number that rises with the joint, then from limit to warning to flip, and from lower to upper.
pub spec fn Zone.rank(self) -> Int { 6 * @joint + 2 * Int(@kind) + Int(@side == :upper) }

pub fn Zone.comes_before(self, other: Zone) -> Bool {
  claim result == (@rank() < other.rank())

  if @joint != other.joint { return @joint < other.joint }
  if @kind != other.kind { return Int(@kind) < Int(other.kind) }
  @side != :upper and other.side == :upper
}

pub spec fn Zone.belongs_to(self, arm: Arm) -> Bool {
  arm.has_kind(@joint, @kind) and self == Zone.of(arm, @joint, @kind, @side else :lower)
}

// Both sides of the flip band give the same zone.
pub fn Zone.of(arm: Arm, joint: Joint, kind: Kind, side: Side) -> Zone {
  claim result.joint == joint and result.kind == kind
  claim if kind is :flip {
    result.side is none and result.origin == 0
  } else {
    result.side == side and result.origin == arm.angle_of(joint, :limit, side)
  }

  claim every angle: Angle {
    result.has(angle) == match (kind, side) {
      (:flip, _) => -arm.flip_band <= angle <= arm.flip_band
      (_, :lower) => angle <= arm.angle_of(joint, kind, side)
      (_, :upper) => angle >= arm.angle_of(joint, kind, side)
    }
  }

  limits = arm.limits(joint)
  origin = if side is :lower { limits.min } else { limits.max }
  match kind {
    :limit => Zone { joint, kind, side, origin, width: 0 }
    :warning => Zone { joint, kind, side, origin, width: limits.margin }
    :flip => Zone { joint, kind, side: none, origin: 0, width: arm.flip_band }
  }
}

fn Zone.room(self, angle: Angle) -> Int {
  match @side {
    some(:lower) => angle - @origin
    some(:upper) => @origin - angle
    none => (angle - @origin).abs()
  }
}

pub fn Zone.has(self, angle: Angle) -> Bool { @room(angle) <= @width }

// Returns the zone's own side or, for the flip band, the side of zero that this angle is on.
pub fn Zone.side_at(self, angle: Angle) -> Side {
  @side else if angle < @origin { :lower } else { :upper }
}

// Whether a move from outside the zone gets to it, or goes right through it.
pub spec fn Zone.is_entered(self, from: Angle, to: Angle) -> Bool {
  not @has(from) and if from < @origin { to >= @edge(from) } else { to <= @edge(from) }
}

// Whether a move from outside the zone only gets to it at its very last moment.
pub spec fn Zone.is_just_reached(self, from: Angle, to: Angle) -> Bool {
  not @has(from) and to == @edge(from)
}

// A zone is entered by just the moves that make an `enter` event, and at that event's angle.
pub proof fn entries_are_events(
  arm: Arm,
  joint: Joint,
  kind: Kind,
  side: Side,
  from: Angle,
  to: Angle,
) {
  spec zone = Zone.of(arm, joint, kind, side)
  claim arm.reaches(joint, kind, side, from, to)
    == (arm.has_kind(joint, kind) and zone.is_entered(from, to) and zone.side_at(from) == side)
  claim if arm.reaches(joint, kind, side, from, to) {
    zone.edge(from) == arm.angle_of(joint, kind, side)
  }
}

// Returns the part of the straight line between two samples that's in the zone, if any. A log's
// first sample has none before it, and is given as both.
pub fn Zone.visit(self, from: Point, to: Point) -> Span? {
  require from.time < to.time or from == to
  claim every share: Share {
    @is_in(from, to, share) == (result is some(span) and span.covers(share.time(from, to)))
  }

  claim if result is some(span) {
    every share: Share { @is_no_worse(span.time, span.margin, from, to, share) }
  }

  claim if result is some(span) { @has_margin(span, from, to) and span.margin <= @width }
  claim if result is some(span) { span.covers(span.time.exact()) }
  claim (result is not none) == (@has(from.angle) or @is_entered(from.angle, to.angle))
  claim if result is some(span) and not @has(from.angle) {
    line_meets(from, to, @edge(from.angle), span.start)
  }

  claim if result is some(span) {
    from.time <= span.start.whole
      and span.start.is_at(from.time) == @has(from.angle)
      and (if @has(to.angle) { span.end.is_at(to.time) } else { span.end.whole < to.time })
  }

  claim if result is some(span) and @is_just_reached(from.angle, to.angle) {
    span.start.is_at(to.time)
  }

  (time, margin) = @closest(from, to)
  if margin > @width { return none }
  span = Span {
    start: if @has(from.angle) {
      Instant.at(from.time)
    } else {
      meeting_time(from, to, @edge(from.angle))
    },
    end: if @has(to.angle) { Instant.at(to.time) } else { meeting_time(from, to, @edge(to.angle)) },
    time,
    margin,
  }

  prove every share: Share { @is_in(from, to, share) == span.covers(share.time(from, to)) } by {
    covers_the_visit(self, span, from, to, share)
  }

  span
}

// Returns the earliest moment with the least room between two samples, and that room.
fn Zone.closest(self, from: Point, to: Point) -> (Instant, Int) {
  proved require from.time < to.time or from == to
  claim every share: Share { @is_no_worse(result.0, result.1, from, to, share) }
  claim any share: Share { @is_worst(result.0, result.1, from, to, share) }
  claim result.1 == if @passes_zero(from, to) { 0 } else { min(@room(from.angle), @room(to.angle)) }

  if @passes_zero(from, to) {
    time = meeting_time(from, to, @origin)
    prove every share: Share { @is_no_worse(time, 0, from, to, share) } by {
      time_follows_angle(from, to, @origin, time, share)
    }

    proof worst_at(self, time, 0, from, to, Share {
      part: (@origin - from.angle).abs(),
      total: (to.angle - from.angle).abs(),
    })

    return (time, 0)
  }

  nearer = if @room(to.angle) < @room(from.angle) { to } else { from }
  prove every share: Share {
    @is_no_worse(Instant.at(nearer.time), @room(nearer.angle), from, to, share)
  } by {
    time_is_between(from, to, share)
    room_is_straight(self, from, to, share)
  }

  proof worst_at(self, Instant.at(nearer.time), @room(nearer.angle), from, to, Share {
    part: Int(nearer != from),
    total: 1,
  })

  (Instant.at(nearer.time), @room(nearer.angle))
}

fn Zone.passes_zero(self, from: Point, to: Point) -> Bool {
  @side is none and min(from.angle, to.angle) < @origin < max(from.angle, to.angle)
}

// Returns the angle at the edge of the zone that faces the angle `outside`.
pub fn Zone.edge(self, outside: Angle) -> Int {
  if outside < @origin { @origin - @width } else { @origin + @width }
}

// These lemmas turn comparisons of times into comparisons of angles, which are simpler.
proof fn time_is_between(from: Point, to: Point, share: Share) {
  require from.time <= to.time
  claim Instant.at(from.time).exact().is_at_most(share.time(from, to))
  claim share.time(from, to).is_at_most(Instant.at(to.time).exact())
  claim Instant.at(to.time).exact().is_at_most(share.time(from, to))
    == (from.time == to.time or share.part == share.total)
}

proof fn time_follows_angle(from: Point, to: Point, angle: Int, time: Instant, share: Share) {
  require from.time < to.time, from.angle != to.angle, line_meets(from, to, angle, time)

  spec beyond = share.angle(from, to) - angle * share.total
  claim time.exact().is_at_most(share.time(from, to))
    == if from.angle < to.angle { beyond >= 0 } else { beyond <= 0 }
  claim share.time(from, to).is_at_most(time.exact())
    == if from.angle < to.angle { beyond <= 0 } else { beyond >= 0 }

  later = share.time(from, to).top * time.denominator - time.scaled() * share.total
  same_signs(later, to.angle - from.angle, beyond, (to.time - from.time) * time.denominator)
}

proof fn same_signs(a: Int, factor: Int, b: Int, positive: Int) {
  require a * factor == b * positive, factor != 0, positive > 0
  claim a.sign() == if factor > 0 { b.sign() } else { -b.sign() }
}

proof fn room_is_straight(zone: Zone, from: Point, to: Point, share: Share) {
  require not zone.passes_zero(from, to)
  claim zone.room_at(from, to, share)
    == zone.room(from.angle) * (share.total - share.part) + zone.room(to.angle) * share.part
}

proof fn worst_at(zone: Zone, time: Instant, margin: Int, from: Point, to: Point, share: Share) {
  require zone.is_worst(time, margin, from, to, share)
  claim any found: Share { zone.is_worst(time, margin, from, to, found) }
}

proof fn covers_the_visit(zone: Zone, span: Span, from: Point, to: Point, share: Share) {
  require from.time < to.time or from == to
  require zone.has(from.angle) or zone.has(to.angle) or zone.passes_zero(from, to)
  require if zone.has(from.angle) {
    span.start == Instant.at(from.time)
  } else {
    line_meets(from, to, zone.edge(from.angle), span.start)
  }

  require if zone.has(to.angle) {
    span.end == Instant.at(to.time)
  } else {
    line_meets(from, to, zone.edge(to.angle), span.end)
  }

  claim zone.is_in(from, to, share) == span.covers(share.time(from, to))

  time_is_between(from, to, share)
  if not zone.has(from.angle) {
    time_follows_angle(from, to, zone.edge(from.angle), span.start, share)
  }

  if not zone.has(to.angle) {
    time_follows_angle(from, to, zone.edge(to.angle), span.end, share)
  }

  prove min(from.angle, to.angle) * share.total
    <= share.angle(from, to)
    <= max(from.angle, to.angle) * share.total
}
