// Turns one log's samples into stays.
import ./arm { Arm, Side }
import ./events { Sample, pose_at, running_at }
import ./instant { Instant }
import ./pose { Pose }
import ./zones { Span, Zone }

// The longest gap between two visits of one stay, in microseconds.
pub type Merge = Int where 0 <= it <= 3_600_000_000

// Whether a stay includes its log's first sample, its last, both or neither.
pub table Open | word: Str {
  start        | "start"
  end          | "end"
  both         | "both"
  neither      | "none"
}

// `program`, `line` and `pose` are for the moment with the least room.
pub data Stay {
  zone: Zone,
  side: Side,
  span: Span,
  visits: Int,
  open: Open,
  program: Text?,
  line: Int?,
  pose: Pose,
}

pub fn Stay.duration(self) -> i128 { @span.start.until(@span.end) }

// Makes a stay of one visit between two samples. A log's first sample is given as both.
fn Stay.new(zone: Zone, visit: Span, from: Sample, to: Sample) -> Stay {
  is_first = from.time == to.time
  running = running_at(visit.time, from, to)
  Stay {
    zone,
    side: zone.side_at(from.angles[zone.joint - 1]),
    span: visit,
    visits: 1,
    open: if is_first { :start } else { :neither },
    program: running.program,
    line: running.line,
    pose: if is_first { Pose.of(to.angles) } else { pose_at(visit.time, from, to) },
  }
}

// Adds the next stretch of time in the zone, which goes on from the last if `from` is in the zone.
fn Stay.extend(edit self, visit: Span, from: Sample, to: Sample) {
  if not @zone.has(from.angles[@zone.joint - 1]) { @visits += 1 }
  @span.end = visit.end
  if visit.margin < @span.margin {
    running = running_at(visit.time, from, to)
    @span.time = visit.time
    @span.margin = visit.margin
    @program = running.program
    @line = running.line
    @pose = pose_at(visit.time, from, to)
  }
}

// Whether no sample after the one at `now` could change a stay that ends at `end`. That depends
// only on its end, so stays become final in the order of their rows.
fn is_final(end: Instant, now: Int, merge: Merge) -> Bool {
  end.whole < now and Instant.at(now).until(end) <= -merge
}

// One zone, and its stay that isn't final yet.
type Watch { zone: Zone, merge: Merge, pending: Stay? = none }

// Follows the joint from one sample to the next, and returns the stays that become final.
fn Watch.advance(edit self, from: Sample, to: Sample) -> List<Stay> {
  var finished = List<Stay>()
  if @zone.visit(from.point(@zone.joint), to.point(@zone.joint)) is some(visit) {
    if edit @pending is some(stay) and stay.span.end.until(visit.start) <= @merge {
      stay.extend(visit, from, to)
    } else {
      if @pending.take() is some(stay) { finished.push(stay) }
      @pending = Stay.new(@zone, visit, from, to)
    }
  }

  if @pending is some(stay) and is_final(stay.span.end, to.time, @merge) {
    finished.push(stay)
    @pending = none
  }

  finished
}

// Returns the stay that's left when the log ends with the sample `last`.
fn Watch.finish(self, last: Sample) -> Stay? {
  stay = try @pending
  if not @zone.has(last.angles[@zone.joint - 1]) { return stay }
  Stay { ..stay, open: if stay.open is :start { :both } else { :end } }
}

pub type Tracker { pub readonly last: Sample, watches: List<Watch> }

pub fn Tracker.new(arm: Arm, merge: Merge, first: Sample) -> Tracker {
  watches = zones.of_arm(arm).map(zone => Watch {
    zone,
    merge,
    pending: zone.visit(first.point(zone.joint), first.point(zone.joint))
      .map(visit => Stay.new(zone, visit, first, first)),
  })

  Tracker { last: first, watches }
}

// Moves on to the next sample, and returns the stays that no later one could change, in order.
pub fn Tracker.advance(edit self, next: Sample) -> List<Stay> {
  require @last.time < next.time

  var finished = List<Stay>()
  for edit watch in @watches { finished.append(watch.advance(@last, next)) }
  @last = next
  sort_by_end(edit finished)
  finished
}

// Returns the stays that are left at the end of the log, in order.
pub fn Tracker.finish(self) -> List<Stay> {
  var left = @watches.filter_map(watch => watch.finish(@last))
  sort_by_end(edit left)
  left
}

// The sort is stable, so stays that end together keep the order of their zones.
fn sort_by_end(edit stays: List<Stay>) {
  stays.sort_with((a, b) => a.span.end.is_before(b.span.end))
}
