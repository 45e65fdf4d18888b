// Turns one log's samples into events.
import ./arm { Arm, Joint, Kind, Side, Threshold }
import ./crossing { Crossing, Direction, Standing, BoundaryWatch, line_meets }
import ./instant { Instant }
import ./pose { Pose }
import ./samples { Sample, pose_at, running_at }

pub data Event {
  threshold: Threshold,
  direction: Direction,
  time: Instant,
  program: Text?,
  line: Int?,
  pose: Pose,
}

data Watched { threshold: Threshold, watch: BoundaryWatch }

pub type Scanner {
  pub readonly arm: Arm,
  pub readonly last: Sample,
  pub readonly earlier: ProofOnly<List<Sample>>,  // the log's samples before `last`
  pub readonly reported: ProofOnly<List<Event>>,  // all that `advance` has returned
  watched: List<Watched>,
}
  claim every event in @reported { is_behind(event, @earlier, @last) }
  claim every threshold: Threshold {
    if @arm.is_placed_right(threshold) and has_come_in(threshold, @earlier, @last) {
      has_entry(@reported, threshold)
    }
  }
  // Each of the arm's thresholds is watched once, and each watch is up to date.
  claim every each in @watched {
    @arm.is_placed_right(each.threshold)
      and each.watch.boundary == each.threshold.boundary
      and each.watch.last == @last.point(each.threshold.joint)
      and each.watch.standing == standing_at(each.threshold, @earlier, @last)
  }
  claim every later in 0..@watched.size {
    every at in 0..later {
      @watched[at].threshold.rank() < @watched[later].threshold.rank()
    }
  }
  claim every threshold: Threshold {
    if @arm.is_placed_right(threshold) {
      any each in @watched { each.threshold == threshold }
    }
  }

pub fn Scanner.new(arm: Arm, first: Sample) -> Scanner {
  claim result.arm == arm and result.last == first and result.earlier.size == 0
  claim result.reported.size == 0

  watched = arm.thresholds().map(threshold => Watched {
    threshold,
    watch: BoundaryWatch.new(threshold.boundary, first.point(threshold.joint)),
  })

  Scanner { arm, last: first, earlier: proof_only([]), reported: proof_only([]), watched }
}

// Whether the event's joint, moving straight between two samples, is exactly at the limit, warning
// or edge that the event names, at the time that it gives.
pub spec fn is_exact(event: Event, arm: Arm, from: Sample, to: Sample) -> Bool {
  Threshold { joint, kind, side, .. } = event.threshold
  line_meets(from.point(joint), to.point(joint), arm.angle_of(joint, kind, side), event.time)
}

// Whether the event has the program and line of the latest sample at or before its moment.
pub spec fn has_right_program_and_line(event: Event, from: Sample, to: Sample) -> Bool {
  latest = if event.time.is_at(to.time) { to } else { from }
  event.program == latest.program and event.line == latest.line
}

// Whether the events are in order of time, and those at one moment are in order of joint.
pub spec fn is_in_order(events: [Event]) -> Bool {
  every later in 0..events.size {
    every at in 0..later {
      (a, b) = (events[at], events[later])
      a.time.is_before(b.time)
        or (not b.time.is_before(a.time) and a.threshold.joint <= b.threshold.joint)
    }
  }
}

spec fn has_entry(events: [Event], threshold: Threshold) -> Bool {
  any event in events { event.threshold == threshold and event.direction is :enter }
}

// How far past a threshold its joint is at a sample. That's 0 on it, and negative short of it.
pub spec fn depth_at(threshold: Threshold, sample: Sample) -> Int {
  threshold.boundary.depth(sample.angles[threshold.joint - 1])
}

// Whether the latest of these samples that isn't exactly on the threshold is past it.
pub spec fn was_past(threshold: Threshold, samples: [Sample]) -> Bool {
  latest = samples.last() else return false
  depth = depth_at(threshold, latest)
  if depth == 0 { was_past(threshold, samples[..samples.size - 1]) } else { depth > 0 }
}

// The event that a threshold makes between two samples, if any, by the rules in README.md and
// NOTES.md. `earlier` has the log's samples before `from`.
pub spec fn due(threshold: Threshold, earlier: [Sample], from: Sample, to: Sample) -> Direction? {
  (from_depth, to_depth) = (depth_at(threshold, from), depth_at(threshold, to))
  starts_on_it = earlier.size == 0 and from_depth == 0
  has_been_past = from_depth > 0 or (from_depth == 0 and was_past(threshold, earlier))
  if to_depth >= 0 and (from_depth < 0 or starts_on_it) {
    :enter
  } else if to_depth < 0 and has_been_past and threshold.kind is not :flip {
    :leave
  } else {
    none
  }
}

// Where a threshold's `BoundaryWatch` stands after these samples.
spec fn standing_at(threshold: Threshold, earlier: [Sample], last: Sample) -> Standing {
  depth = depth_at(threshold, last)
  if depth > 0 or (depth == 0 and was_past(threshold, earlier)) {
    :past
  } else if depth < 0 or earlier.size == 0 {
    :clear
  } else {
    :touching
  }
}

// Whether the joint began the log short of the threshold or on it, and is now on it or past it.
spec fn has_come_in(threshold: Threshold, earlier: [Sample], last: Sample) -> Bool {
  earlier.size > 0 and depth_at(threshold, earlier[0]) <= 0 and depth_at(threshold, last) >= 0
}

// Whether the scan has left this event behind. If it's right at the last sample, its joint has just
// arrived on the threshold, and so can't cross again at that moment.
spec fn is_behind(event: Event, earlier: [Sample], last: Sample) -> Bool {
  event.time.whole < last.time
    or (event.time.is_at(last.time) and standing_at(event.threshold, earlier, last) is :touching)
}

// Moves on to the next sample, and returns the events on the way there, in order of time. Those at
// the same moment are in order of joint.
pub fn Scanner.advance(edit self, next: Sample) -> List<Event> {
  require @last.time < next.time
  claim @arm == old @arm and @last == next and @earlier == old @earlier + [old @last]
  claim every event in result { is_exact(event, @arm, old @last, next) }

  // No joint gets to a limit or into a warning margin, and the wrist doesn't get into or through
  // the flip band, without an event.
  claim every joint: Joint, kind: Kind, side: Side {
    if @arm.reaches(joint, kind, side, (old @last).angles[joint - 1], next.angles[joint - 1]) {
      has_entry(result, @arm.threshold(joint, kind, side))
    }
  }

  // The events are exactly those that are due: none is invented, dropped, reversed or repeated.
  claim every event in result {
    @arm.is_placed_right(event.threshold)
      and due(event.threshold, old @earlier, old @last, next) == event.direction
  }

  claim every threshold: Threshold {
    if @arm.is_placed_right(threshold)
        and due(threshold, old @earlier, old @last, next) is not none {
      any event in result { event.threshold == threshold }
    }
  }

  claim result.all_distinct(event => event.threshold.rank())

  claim is_in_order(result)
  claim every event in result { has_right_program_and_line(event, old @last, next) }

  // A joint that was on the threshold already, as at the start of a log, crosses it right then.
  claim every event in result {
    if depth_at(event.threshold, old @last) == 0 { event.time.is_at((old @last).time) }
  }

  // Nothing in the whole log is reported twice: a threshold's events are at ever later moments.
  claim identical(@reported, old @reported + result)
  claim every event in result {
    every before in old @reported {
      if before.threshold == event.threshold { before.time.is_before(event.time) }
    }
  }

  // Whatever it did on the way, a joint that began the log safe is never past a threshold unless
  // its entry has been reported.
  claim every threshold: Threshold {
    if @arm.is_placed_right(threshold)
        and depth_at(threshold, @earlier[0]) <= 0 < depth_at(threshold, next) {
      has_entry(@reported, threshold)
    }
  }

  var events = List<Event>()
  for at, edit each in @watched {
    invariant every done in (old @watched)[..at] {
      if due(done.threshold, @earlier, @last, next) is not none {
        any event in events { event.threshold == done.threshold }
      }
    }

    invariant every event in events {
      is_exact(event, @arm, @last, next)
        and has_right_program_and_line(event, @last, next)
        and @arm.is_placed_right(event.threshold)
        and due(event.threshold, @earlier, @last, next) == event.direction
    }

    invariant every event in events {
      is_behind(event, @earlier + [@last], next)
        and @last.time <= event.time.whole
        and event.time.is_at(@last.time) == (depth_at(event.threshold, @last) == 0)
    }

    invariant every event in events {
      every left in at..@watched.size {
        event.threshold.rank() < (old @watched)[left].threshold.rank()
      }
    }

    crossing = each.watch.advance(next.point(each.threshold.joint)) else continue
    if is_event(each.threshold.kind, crossing.direction) {
      events.push(event_of(each.threshold, crossing, @last, next))
    }
  }

  prove every joint: Joint, kind: Kind, side: Side {
    if @arm.reaches(joint, kind, side, @last.angles[joint - 1], next.angles[joint - 1]) {
      has_entry(events, @arm.threshold(joint, kind, side))
    }
  } by {
    entry_is_due(@arm, joint, kind, side, @earlier, @last, next)
  }

  @earlier = proof_only(@earlier + [@last])
  @last = next
  sort_by_time(edit events)
  @reported = proof_only(@reported + events)
  events
}

// The sort is stable, so events at one moment stay in order of joint.
fn sort_by_time(edit events: List<Event>) {
  proved require every later in 0..events.size {
    every at in 0..later { events[at].threshold.rank() < events[later].threshold.rank() }
  }

  claim is_permutation(events, old events) and is_in_order(events)

  // The sort needs `is_before` to be a true ordering.
  prove every a in events {
    every b in events {
      every c in events {
        if a.time.is_before(c.time) { a.time.is_before(b.time) or b.time.is_before(c.time) }
      }
    }
  }

  events.sort_with((a, b) => a.time.is_before(b.time))
}

// `due` owes an entry wherever `Arm.reaches` does.
proof fn entry_is_due(
  arm: Arm,
  joint: Joint,
  kind: Kind,
  side: Side,
  earlier: [Sample],
  from: Sample,
  to: Sample,
) {
  require arm.reaches(joint, kind, side, from.angles[joint - 1], to.angles[joint - 1])
  claim arm.is_placed_right(arm.threshold(joint, kind, side))
  claim due(arm.threshold(joint, kind, side), earlier, from, to) == :enter
}

table is_event(kind: Kind, direction: Direction) -> Bool {
  :flip | :leave => false
  _     | _      => true
}

fn event_of(threshold: Threshold, crossing: Crossing, from: Sample, to: Sample) -> Event {
  running = running_at(crossing.time, from, to)
  Event {
    threshold,
    direction: crossing.direction,
    time: crossing.time,
    program: running.program,
    line: running.line,
    pose: pose_at(crossing.time, from, to),
  }
}
