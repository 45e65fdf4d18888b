// Turns one log's samples into events.
import ./arm { Arm, Joint, Kind, Side, Threshold, joint_count }
import ./crossing { Angle, Crossing, Direction, Point, Watch, line_meets }
import ./instant { Instant }
import ./pose { Pose }

// `program` and `line` are none while no program is running, as when the arm is jogged by hand.
pub data Sample { time: Int, angles: [Angle; joint_count], program: Text?, line: Int? }

pub fn Sample.point(self, joint: Joint) -> Point {
  claim result.time == @time and result.angle == @angles[joint - 1]

  Point { time: @time, angle: @angles[joint - 1] }
}

pub data Event {
  threshold: Threshold,
  direction: Direction,
  time: Instant,
  program: Text?,
  line: Int?,
  pose: Pose,
}

data Watched { threshold: Threshold, watch: Watch }

pub type Scanner { pub readonly arm: Arm, pub readonly last: Sample, watched: List<Watched> }
  claim every each in @watched {
    @arm.is_placed_right(each.threshold)
      and each.watch.boundary == each.threshold.boundary
      and each.watch.last == @last.point(each.threshold.joint)
  }
  claim every joint: Joint, kind: Kind, side: Side {
    if @arm.has_kind(joint, kind) {
      any each in @watched { each.threshold == @arm.threshold(joint, kind, side) }
    }
  }

pub fn Scanner.new(arm: Arm, first: Sample) -> Scanner {
  claim result.arm == arm and result.last == first

  watched = arm.thresholds().map(threshold => Watched {
    threshold,
    watch: Watch.new(threshold.boundary, first.point(threshold.joint)),
  })

  Scanner { arm, last: first, watched }
}

// Whether the event's joint, moving straight between two samples, is exactly at the limit, warning
// or edge that the event names, at the time that it gives.
pub spec fn is_exact(event: Event, arm: Arm, start: Sample, end: Sample) -> Bool {
  Threshold { joint, kind, side, .. } = event.threshold
  line_meets(start.point(joint), end.point(joint), arm.angle_of(joint, kind, side), event.time)
}

spec fn has_entry(events: [Event], threshold: Threshold) -> Bool {
  any event in events { event.threshold == threshold and event.direction is :enter }
}

spec fn enters(threshold: Threshold, start: Sample, end: Sample) -> Bool {
  Threshold { joint, boundary, .. } = threshold
  boundary.depth(start.point(joint).angle) < 0 <= boundary.depth(end.point(joint).angle)
}

// Moves on to the next sample, and returns the events on the way there, in order of time. Those at
// the same moment are in order of joint.
pub fn Scanner.advance(edit self, next: Sample) -> List<Event> {
  require @last.time < next.time
  claim @arm == old @arm and @last == next
  claim every event in result { is_exact(event, @arm, old @last, next) }

  // No joint gets to a limit or into a warning margin, and the wrist doesn't get into or through
  // the flip band, without an event.
  claim every joint: Joint, kind: Kind, side: Side {
    if @arm.reaches(joint, kind, side, (old @last).angles[joint - 1], next.angles[joint - 1]) {
      has_entry(result, @arm.threshold(joint, kind, side))
    }
  }

  var events = List<Event>()
  for at, edit each in @watched {
    invariant every done in (old @watched)[..at] {
      if enters(done.threshold, @last, next) { has_entry(events, done.threshold) }
    }

    crossing = each.watch.advance(next.point(each.threshold.joint)) else continue
    if is_event(each.threshold.kind, crossing.direction) {
      events.push(event_of(each.threshold, crossing, @last, next))
    }
  }

  @last = next
  events.sort_with((a, b) => a.time.is_before(b.time))
  events
}

table is_event(kind: Kind, direction: Direction) -> Bool {
  :flip | :leave => false
  _     | _      => true
}

// A sample's program and line hold until the next sample's time.
fn event_of(threshold: Threshold, crossing: Crossing, start: Sample, end: Sample) -> Event {
  running = if crossing.time.whole < end.time { start } else { end }
  share = crossing.time.share_of(start.time, end.time)
  Event {
    threshold,
    direction: crossing.direction,
    time: crossing.time,
    program: running.program,
    line: running.line,
    pose: Pose.of(start.angles).toward(Pose.of(end.angles), share),
  }
}
