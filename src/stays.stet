// Turns one log's samples into stays. This file has a stay itself. To follow the code that finds
// them, read stays/watch.stet and then stays/tracker.stet. The other two parts are only for proofs.
part stays/watch, stays/tracker, stays/terms, proofs/stays

import ./arm { Arm, Joint, Kind, Side }
import ./crossing { Point, line_meets }
import ./instant { Fraction, Instant, in_order }
import ./pose { Pose }
import ./samples { Sample, pose_at, running_at }
import ./zones { Share, Span, Zone }

// The longest gap between two visits of one stay, in microseconds.
pub type Merge = Int where 0 <= it <= 3_600_000_000

// Whether a stay includes its log's first sample, its last, both or neither.
pub table Open | word: Str {
  start        | "start"
  end          | "end"
  both         | "both"
  neither      | "none"
}

// `program`, `line` and `pose` are for the moment with the least room.
pub data Stay {
  zone: Zone,
  side: Side,
  span: Span,
  visits: Int,
  changes: Int,  // of program, later than the start and no later than the end
  open: Open,
  program: Text?,
  line: Int?,
  pose: Pose,
}

pub fn Stay.duration(self) -> i128 { @span.start.until(@span.end) }

// Rows are in order of their exact ends, and then of their zones.
fn Stay.comes_before(self, other: Stay) -> Bool {
  @span.end.is_before(other.span.end)
    or (not other.span.end.is_before(@span.end) and @zone.comes_before(other.zone))
}

// Makes a stay of one visit between two samples. A log's first sample is given as both.
fn Stay.new(zone: Zone, visit: Span, from: Sample, to: Sample) -> Stay {
  is_first = from.time == to.time
  running = running_at(visit.time, from, to)
  Stay {
    zone,
    side: zone.side_at(from.angles[zone.joint - 1]),
    span: visit,
    visits: 1,
    changes: 0,
    open: if is_first { :start } else { :neither },
    program: running.program,
    line: running.line,
    pose: if is_first { Pose.of(to.angles) } else { pose_at(visit.time, from, to) },
  }
}

// Adds the next stretch of time in the zone, which goes on from the last if `from` is in the zone.
fn Stay.extend(edit self, visit: Span, from: Sample, to: Sample) {
  claim @zone == old @zone and @span.start == old @span.start and @span.end == visit.end
  claim @span.margin == min(old @span.margin, visit.margin)
  claim @span.time == if visit.margin < old @span.margin { visit.time } else { old @span.time }
  claim @changes == old @changes
  claim @program == old @program or @program == running_at(visit.time, from, to).program

  if not @zone.has(from.angles[@zone.joint - 1]) { @visits += 1 }
  @span.end = visit.end
  if visit.margin < @span.margin {
    running = running_at(visit.time, from, to)
    @span.time = visit.time
    @span.margin = visit.margin
    @program = running.program
    @line = running.line
    @pose = pose_at(visit.time, from, to)
  }
}

// A change of program ends merging, from the step that leads to it. So once the stay's run has had
// its last sample, a visit that's under way goes on, but no new one joins it.
// `is_change` says whether the program changes at the end of the current step.
fn Stay.may_merge(self, is_change: Bool) -> Bool { not (is_change or @changes > 0) }

// Whether the time in the zone between `from` and the next sample is part of this stay.
fn Stay.takes_in(self, visit: Span, from: Sample, is_change: Bool, merge: Merge) -> Bool {
  is_same_visit = @zone.has(from.angles[@zone.joint - 1])
  is_same_visit or (@may_merge(is_change) and @span.end.until(visit.start) <= merge)
}

// Whether a sample after the one at `now` could add to this stay.
fn Stay.can_grow(self, now: Int, is_change: Bool, merge: Merge) -> Bool {
  if @may_merge(is_change) {
    not has_merge_run_out(@span.end, now, merge)
  } else {
    now <= @span.end.whole  // The joint is still in the zone.
  }
}

// Counts a change of program at `time`, if it's later than the start and no later than the end.
fn Stay.count_change(edit self, time: Int) {
  if @span.start.whole < time <= @span.end.whole { @changes += 1 }
}

// Whether `now` is later than `end`, and so much later that a visit which starts after it is too
// far from `end` to merge.
fn has_merge_run_out(end: Instant, now: Int, merge: Merge) -> Bool {
  claim result
    == (end.is_apart(Instant.at(now), 0) and end.scaled() <= (now - merge) * end.denominator)

  end.whole < now and Instant.at(now).until(end) <= -merge
}
