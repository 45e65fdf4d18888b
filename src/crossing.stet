// Follows one joint's angle past one boundary, such as its upper limit.
import ./instant { Instant }

// In thousandths of a degree. A billion degrees leaves room for a joint that turns without end.
pub type Angle = Int where -1_000_000_000_000 <= it <= 1_000_000_000_000

// One joint's angle at one sample.
pub data Point { time: Int, angle: Angle }

// An angle that the joint shouldn't pass. The angles past it are those above it or those below it.
pub data Boundary { angle: Angle, keep_out: KeepOut }
pub type KeepOut = above | below

pub type Direction = enter | leave
pub data Crossing { time: Instant, direction: Direction }

// Where the joint stands. A sample that's exactly on the boundary doesn't settle this by itself: a
// joint is `touching` if it came from the safe side, and still `past` if it came from past it.
pub type Standing = clear | touching | past

// Returns how far an angle is past the boundary. That's 0 on it, and negative on the safe side.
pub fn Boundary.depth(self, angle: Angle) -> Int {
  claim result.abs() == (angle - @angle).abs()
  claim (result > 0) == if @keep_out is :above { angle > @angle } else { angle < @angle }

  match @keep_out {
    :above => angle - @angle
    :below => @angle - angle
  }
}

pub type BoundaryWatch {
  pub readonly boundary: Boundary,
  pub readonly last: Point,
  pub readonly standing: Standing,
}
  claim match @standing {
    :clear => @boundary.depth(@last.angle) <= 0
    :touching => @boundary.depth(@last.angle) == 0
    :past => @boundary.depth(@last.angle) >= 0
  }

// A joint that starts exactly on the boundary is clear, since its entry has yet to be reported.
pub fn BoundaryWatch.new(boundary: Boundary, first: Point) -> BoundaryWatch {
  claim result.boundary == boundary and result.last == first
  claim result.standing == if boundary.depth(first.angle) > 0 { :past } else { :clear }

  BoundaryWatch {
    boundary,
    last: first,
    standing: if boundary.depth(first.angle) > 0 { :past } else { :clear },
  }
}

// Whether `time` is between two samples, and the straight line through them is at `angle` then.
pub spec fn line_meets(from: Point, to: Point, angle: Int, time: Instant) -> Bool {
  opaque
  from.time * time.denominator <= time.scaled() <= to.time * time.denominator
    and (to.angle - from.angle) * (time.scaled() - from.time * time.denominator)
      == (angle - from.angle) * (to.time - from.time) * time.denominator
}

// Moves on to the next sample, and returns the crossing on the way there, if there is one.
pub fn BoundaryWatch.advance(edit self, next: Point) -> Crossing? {
  require @last.time < next.time
  claim @boundary == old @boundary and @last == next
  claim if result is some(crossing) { line_meets(old @last, next, @boundary.angle, crossing.time) }

  // A joint that's on the boundary already crosses it at that sample, or not at all.
  claim if result is some(crossing) {
    crossing.time.is_at(old @last.time) == (old @last.angle == @boundary.angle)
  }

  claim if result is some(crossing) { old @last.time <= crossing.time.whole }
  claim if result is some(crossing) and crossing.time.whole >= next.time {
    crossing.time.is_at(next.time) and next.angle == @boundary.angle
  }

  // A joint that gets to the boundary from the safe side, or comes right back from past it, is
  // reported.
  claim if @boundary.depth(old @last.angle) < 0 <= @boundary.depth(next.angle) {
    result?.direction == :enter
  }

  claim if @boundary.depth(next.angle) < 0 < @boundary.depth(old @last.angle) {
    result?.direction == :leave
  }

  // Samples on the boundary hide nothing: a joint only stops being clear by a reported entry, and
  // only stops being past by a reported exit.
  claim (result?.direction == :enter) == (old @standing is :clear and @standing is not :clear)
  claim (result?.direction == :leave) == (old @standing is :past and @standing is not :past)
  claim (@standing is :clear) == (@boundary.depth(next.angle) < 0)

  (last, before) = (@last, @standing)
  depth = @boundary.depth(next.angle)
  @last = next
  @standing = if depth < 0 {
    :clear
  } else if depth > 0 or before is :past {
    :past
  } else {
    :touching
  }

  direction = try direction_of(before, @standing)
  Crossing { time: meeting_time(last, next, @boundary.angle), direction }
}

table direction_of(before: Standing, after: Standing) -> Direction? {
  :clear | :touching or :past => :enter
  :past  | :clear             => :leave
  _      | _                  => none
}

// Returns the first moment at which the straight line through two samples is at `angle`.
pub fn meeting_time(from: Point, to: Point, angle: Angle) -> Instant {
  require from.time < to.time
  require min(from.angle, to.angle) <= angle <= max(from.angle, to.angle)
  claim line_meets(from, to, angle, result)
  claim from.time <= result.whole and (result.whole < to.time or result.is_at(to.time))
  claim result.is_at(from.time) == (angle == from.angle)
  claim result.is_at(to.time) == (angle == to.angle and angle != from.angle)

  if angle == from.angle { return Instant.at(from.time) }
  Instant.between(from.time, to.time, (angle - from.angle).abs(), (to.angle - from.angle).abs())
}
