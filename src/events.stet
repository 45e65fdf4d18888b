// Turns one log's samples into events.
import ./arm { Arm, Joint, Kind, Threshold, joint_count }
import ./crossing { Angle, Crossing, Direction, Point, Watch, line_meets }
import ./instant { Instant }

// `program` and `line` are none while no program is running, as when the arm is jogged by hand.
pub data Sample { time: Int, angles: [Angle; joint_count], program: Text?, line: Int? }

pub fn Sample.point(self, joint: Joint) -> Point {
  Point { time: @time, angle: @angles[joint - 1] }
}

pub data Event {
  threshold: Threshold,
  direction: Direction,
  time: Instant,
  program: Text?,
  line: Int?,
}

data Watched { threshold: Threshold, watch: Watch }

pub type Scanner { pub readonly arm: Arm, pub readonly last: Sample, watched: List<Watched> }
  claim every each in @watched {
    @arm.is_placed_right(each.threshold)
      and each.watch.boundary == each.threshold.boundary
      and each.watch.last == @last.point(each.threshold.joint)
  }

pub fn Scanner.new(arm: Arm, first: Sample) -> Scanner {
  claim result.arm == arm and result.last == first

  watched = arm.thresholds().map(threshold => Watched {
    threshold,
    watch: Watch.new(threshold.boundary, first.point(threshold.joint)),
  })

  Scanner { arm, last: first, watched }
}

// Whether the event's joint, moving straight between two samples, is exactly at the limit, warning
// or edge that the event names, at the time that it gives.
pub spec fn is_exact(event: Event, arm: Arm, start: Sample, end: Sample) -> Bool {
  Threshold { joint, kind, side, .. } = event.threshold
  line_meets(start.point(joint), end.point(joint), arm.angle_of(joint, kind, side), event.time)
}

// Moves on to the next sample, and returns the events on the way there, in order of time. Those at
// the same moment are in order of joint.
pub fn Scanner.advance(edit self, next: Sample) -> List<Event> {
  require @last.time < next.time
  claim @arm == old @arm and @last == next
  claim every event in result { is_exact(event, @arm, old @last, next) }

  var events = List<Event>()
  for edit each in @watched {
    crossing = each.watch.advance(next.point(each.threshold.joint)) else continue
    if is_event(each.threshold.kind, crossing.direction) {
      events.push(event_of(each.threshold, crossing, @last, next))
    }
  }

  @last = next
  events.sort_with((a, b) => a.time.is_before(b.time))
  events
}

table is_event(kind: Kind, direction: Direction) -> Bool {
  :flip | :leave => false
  _     | _      => true
}

// A sample's program and line hold until the next sample's time.
fn event_of(threshold: Threshold, crossing: Crossing, start: Sample, end: Sample) -> Event {
  running = if crossing.time.whole < end.time { start } else { end }
  Event {
    threshold,
    direction: crossing.direction,
    time: crossing.time,
    program: running.program,
    line: running.line,
  }
}
