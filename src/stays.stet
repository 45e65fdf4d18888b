// Turns one log's samples into stays.
part proofs/stays

import ./arm { Arm, Joint, Kind, Side }
import ./crossing { Point, line_meets }
import ./instant { Fraction, Instant, in_order }
import ./pose { Pose }
import ./samples { Sample, pose_at, running_at }
import ./zones { Share, Span, Zone }

// The longest gap between two visits of one stay, in microseconds.
pub type Merge = Int where 0 <= it <= 3_600_000_000

// Whether a stay includes its log's first sample, its last, both or neither.
pub table Open | word: Str {
  start        | "start"
  end          | "end"
  both         | "both"
  neither      | "none"
}

// `program`, `line` and `pose` are for the moment with the least room.
pub data Stay {
  zone: Zone,
  side: Side,
  span: Span,
  visits: Int,
  changes: Int,  // of program, later than the start and no later than the end
  open: Open,
  program: Text?,
  line: Int?,
  pose: Pose,
}

pub fn Stay.duration(self) -> i128 { @span.start.until(@span.end) }

// Rows are in order of their exact ends, and then of their zones.
fn Stay.comes_before(self, other: Stay) -> Bool {
  @span.end.is_before(other.span.end)
    or (not other.span.end.is_before(@span.end) and @zone.comes_before(other.zone))
}

// Makes a stay of one visit between two samples. A log's first sample is given as both.
fn Stay.new(zone: Zone, visit: Span, from: Sample, to: Sample) -> Stay {
  is_first = from.time == to.time
  running = running_at(visit.time, from, to)
  Stay {
    zone,
    side: zone.side_at(from.angles[zone.joint - 1]),
    span: visit,
    visits: 1,
    changes: 0,
    open: if is_first { :start } else { :neither },
    program: running.program,
    line: running.line,
    pose: if is_first { Pose.of(to.angles) } else { pose_at(visit.time, from, to) },
  }
}

// Adds the next stretch of time in the zone, which goes on from the last if `from` is in the zone.
fn Stay.extend(edit self, visit: Span, from: Sample, to: Sample) {
  claim @zone == old @zone and @span.start == old @span.start and @span.end == visit.end
  claim @span.margin == min(old @span.margin, visit.margin)
  claim @span.time == if visit.margin < old @span.margin { visit.time } else { old @span.time }
  claim @changes == old @changes
  claim @program == old @program or @program == running_at(visit.time, from, to).program

  if not @zone.has(from.angles[@zone.joint - 1]) { @visits += 1 }
  @span.end = visit.end
  if visit.margin < @span.margin {
    running = running_at(visit.time, from, to)
    @span.time = visit.time
    @span.margin = visit.margin
    @program = running.program
    @line = running.line
    @pose = pose_at(visit.time, from, to)
  }
}

// Whether a stay that ends at `end` is over by the sample at `now`, with no time left to merge.
fn is_final(end: Instant, now: Int, merge: Merge) -> Bool {
  claim result
    == (end.is_apart(Instant.at(now), 0) and end.scaled() <= (now - merge) * end.denominator)

  end.whole < now and Instant.at(now).until(end) <= -merge
}

// Two samples in a row. A log's first step has its first sample as both.
pub data Step { from: Sample, to: Sample }

// Whether the span includes this moment, whose room is no less than the span's margin.
spec fn accounts_for(zone: Zone, span: Span, step: Step, share: Share) -> Bool {
  opaque
  (from, to) = (step.from.point(zone.joint), step.to.point(zone.joint))
  span.covers(share.time(from, to)) and zone.is_no_worse(span.time, span.margin, from, to, share)
}

spec fn is_in(zone: Zone, step: Step, share: Share) -> Bool {
  opaque
  zone.is_in(step.from.point(zone.joint), step.to.point(zone.joint), share)
}

// Whether every moment in the zone is accounted for by one of the spans.
spec fn covers_all(zone: Zone, spans: [Span], steps: [Step]) -> Bool {
  opaque
  every step in steps {
    every share: Share {
      if is_in(zone, step, share) {
        any span in spans { accounts_for(zone, span, step, share) }
      }
    }
  }
}

// Whether the span's time is inside it, and the joint really had its margin of room then.
spec fn is_real(zone: Zone, span: Span, steps: [Step]) -> Bool {
  opaque
  span.covers(span.time.exact()) and span.margin <= zone.width and any step in steps {
    zone.has_margin(span, step.from.point(zone.joint), step.to.point(zone.joint))
  }
}

// Whether every moment in the zone lies in one of the zone's stays.
spec fn is_covered(zone: Zone, stays: [Stay], steps: [Step]) -> Bool {
  opaque
  every step in steps {
    every share: Share {
      (from, to) = (step.from.point(zone.joint), step.to.point(zone.joint))
      if zone.is_in(from, to, share) {
        any stay in stays { stay.zone == zone and stay.span.covers(share.time(from, to)) }
      }
    }
  }
}

// Whether no moment of the span, even in a gap, has less room than its margin.
spec fn hides_nothing(zone: Zone, span: Span, steps: [Step]) -> Bool {
  opaque
  every step in steps {
    every share: Share {
      (from, to) = (step.from.point(zone.joint), step.to.point(zone.joint))
      if span.covers(share.time(from, to)) {
        zone.is_no_worse(span.time, span.margin, from, to, share)
      }
    }
  }
}

// The time of the latest sample.
spec fn latest(steps: [Step]) -> Int { steps.last()?.to.time else 0 }

// Whether each step goes forward in time or is the log's first, and none is later than the last.
spec fn is_timely(steps: [Step]) -> Bool {
  every step in steps {
    (step.from.time < step.to.time or step.from == step.to) and step.to.time <= latest(steps)
  }
}

// Whether the program changes later than `after`, and no later than `until`.
spec fn has_change(steps: [Step], after: Int, until: Int) -> Bool {
  opaque
  any step in steps {
    step.from.program != step.to.program and after < step.to.time <= until
  }
}

// Whether the stay has counted each change of program after its start, up to `until`, and if there
// was none, whether its own program ran all that time.
spec fn has_right_programs(stay: Stay, until: Int, steps: [Step]) -> Bool {
  opaque
  stay.changes == count_changes(steps, stay.span.start.whole, until)
    and (stay.changes > 0 or ran_alone(stay.program, stay.span.start, until, steps))
}

spec fn count_changes(steps: [Step], after: Int, until: Int) -> Int {
  opaque
  steps.count(step => step.from.program != step.to.program and after < step.to.time <= until)
}

spec fn ran_alone(program: Text?, start: Instant, until: Int, steps: [Step]) -> Bool {
  opaque
  every step in steps {
    (if start.whole < step.to.time and step.from.time <= until { step.from.program == program })
      and if start.ceiling() <= step.to.time <= until { step.to.program == program }
  }
}

// Whether `program = P or changes > 0` is true of the stay, for each P that ran at one of its
// moments.
spec fn hides_no_program(stay: Stay, steps: [Step]) -> Bool {
  opaque
  every step in steps {
    every share: Share {
      (from, to) = (step.from.point(stay.zone.joint), step.to.point(stay.zone.joint))
      running = if share.part < share.total { step.from.program } else { step.to.program }
      if stay.span.covers(share.time(from, to)) { stay.program == running or stay.changes > 0 }
    }
  }
}

// Whether no visit but the span's first starts after the last sample of the run in which it began.
// From that sample on, each one in the span finds the joint in the zone, and from the change on,
// not just arriving.
spec fn starts_in_one_run(zone: Zone, span: Span, steps: [Step]) -> Bool {
  opaque
  every step in steps {
    (from, to) = (step.from.angles[zone.joint - 1], step.to.angles[zone.joint - 1])
    if has_change(steps, span.start.whole, step.to.time) {
      (if span.start.ceiling() <= step.from.time < span.end.ceiling() { zone.has(from) })
        and if step.to.time <= span.end.whole {
          zone.has(to) and not zone.is_just_reached(from, to)
        }
    }
  }
}

// Whether the run that `start` is in has its last sample before `later`.
spec fn is_after_run(steps: [Step], start: Instant, later: Instant) -> Bool {
  opaque
  any step in steps {
    step.from.program != step.to.program
      and start.whole < step.to.time
      and step.from.time < later.ceiling()
  }
}

// Whether `later` starts too late to join `span`: by more than `merge`, or after its run's last
// sample.
spec fn is_too_late(span: Span, later: Instant, steps: [Step], merge: Merge) -> Bool {
  span.end.is_apart(later, merge)
    or (span.end.is_apart(later, 0) and is_after_run(steps, span.start, later))
}

spec fn are_apart(a: Span, b: Span, steps: [Step], merge: Merge) -> Bool {
  is_too_late(a, b.start, steps, merge) or is_too_late(b, a.start, steps, merge)
}

// Whether no later sample could change a stay, so that it may be given.
spec fn is_settled(span: Span, steps: [Step], merge: Merge) -> Bool {
  is_final(span.end, latest(steps), merge)
    or (span.end.whole < latest(steps) and has_change(steps, span.start.whole, latest(steps)))
}

// Whether a stay has to have been given. That's as soon as it's settled, unless it went on across a
// change of program.
spec fn is_due(span: Span, steps: [Step], merge: Merge) -> Bool {
  is_final(span.end, latest(steps), merge) or has_change(steps, span.end.whole, latest(steps))
}

// One zone, and its stay that isn't final yet.
type ZoneWatch {
  zone: Zone,
  merge: Merge,
  pending: Stay?,
  steps: ProofOnly<List<Step>>,
  finished: ProofOnly<List<Span>>,  // of the stays that `advance` has returned
}
  claim @steps.size > 0 and is_timely(@steps)
  claim covers_all(@zone, @finished + spans_of(@pending), @steps)
  claim every span in @finished {
    is_real(@zone, span, @steps) and is_settled(span, @steps, @merge)
  }
  claim every a in @finished {
    every b in @finished { a == b or are_apart(a, b, @steps, @merge) }
  }
  claim every span in @finished { starts_in_one_run(@zone, span, @steps) }
  claim is_pending(@zone, @merge, @pending, @steps[@steps.size - 1].to)
  claim if @pending is some(stay) {
    is_real(@zone, stay.span, @steps)
      and starts_in_one_run(@zone, stay.span, @steps)
      and is_current(stay, @steps)
      and not is_due(stay.span, @steps, @merge)
  }
  claim if @pending is some(stay) {
    every span in @finished {
      is_too_late(span, stay.span.start, @steps, @merge) and span.end.is_before(stay.span.end)
    }
  }

spec fn spans_of(pending: Stay?) -> [Span] {
  if pending is some(stay) { [stay.span] } else { [] }
}

spec fn ZoneWatch.spans(self) -> [Span] { @finished + spans_of(@pending) }

// Whether a zone's pending stay is up to date with the latest sample.
spec fn is_pending(zone: Zone, merge: Merge, pending: Stay?, last: Sample) -> Bool {
  is_inside = zone.has(last.angles[zone.joint - 1])
  stay = pending else return not is_inside
  stay.zone == zone
    and stay.span.start.whole <= stay.span.end.whole
    and not is_final(stay.span.end, last.time, merge)
    and if is_inside { stay.span.end.is_at(last.time) } else { stay.span.end.whole < last.time }
}

// Whether a pending stay's changes and program are up to date. Once the program has changed, the
// stay only goes on while the joint is in the zone.
spec fn is_current(stay: Stay, steps: [Step]) -> Bool {
  has_right_programs(stay, latest(steps), steps)
    and stay.span.start.ceiling() <= latest(steps)
    and stay.span.start.whole <= stay.span.end.whole <= latest(steps)
    and (stay.changes > 0) == has_change(steps, stay.span.start.whole, latest(steps))
    and if stay.changes > 0 {
      stay.span.end.is_at(latest(steps))
    } else {
      steps.last() is some(step) and stay.program == step.to.program
    }
}

// Whether a stay of this zone that isn't final at `now` could end at `end`.
spec fn may_end_at(pending: Stay?, now: Int, end: Instant) -> Bool {
  now <= end.whole or (pending is some(stay) and stay.span.end == end)
}

fn ZoneWatch.new(zone: Zone, merge: Merge, first: Sample) -> ZoneWatch {
  claim result.zone == zone and result.merge == merge and result.finished.size == 0
  claim result.steps == [Step { from: first, to: first }]

  visit = visit_in(zone, first, first)
  ZoneWatch {
    zone,
    merge,
    pending: visit.map(span => Stay.new(zone, span, first, first)),
    steps: proof_only([Step { from: first, to: first }]),
    finished: proof_only([]),
  }
}

// Follows the joint from one sample to the next, and returns the stays that become final.
// `is_change` says whether the program changes at `to`.
fn ZoneWatch.advance(edit self, from: Sample, to: Sample, is_change: Bool) -> List<Stay> {
  proved require from == @steps[@steps.size - 1].to and from.time < to.time
  proved require is_change == (from.program != to.program)
  claim @zone == old @zone and @merge == old @merge and @steps == old @steps + [Step { from, to }]
  claim @finished == old @finished + result.map(stay => stay.span)
  claim every stay in result {
    stay.zone == @zone
      and not is_due(stay.span, old @steps, @merge)
      and every span in old @finished { span.end.is_before(stay.span.end) }
  }

  claim every stay in result { is_closed(stay, @steps) }

  // No stay ends any sooner than was known.
  claim every stay in result { may_end_at(old @pending, from.time, stay.span.end) }
  claim if @pending is some(stay) { may_end_at(old @pending, from.time, stay.span.end) }

  // Without merging, a stay begins just where the joint enters the zone. No other's start moves.
  claim @spans().size >= (old self).spans().size
    and every at, span in (old self).spans() { @spans()[at].start == span.start }
  claim if @merge == 0 {
    (a, b) = (from.point(@zone.joint), to.point(@zone.joint))
    count = (old self).spans().size
    if @zone.is_entered(a.angle, b.angle) {
      @spans().size == count + 1 and line_meets(a, b, @zone.edge(a.angle), @spans()[count].start)
    } else {
      @spans().size == count
    }
  }

  claim result.size <= 1 or (result.size == 2 and result[0].span.end.is_before(result[1].span.end))

  spec step = Step { from, to }
  spec (before, steps) = (@finished + spans_of(@pending), @steps + [step])

  proof one_more_step(@steps, step)
  prove every span in @finished {
    span.end.whole < from.time
      and is_settled(span, steps, @merge)
      and is_real(@zone, span, steps)
      and starts_in_one_run(@zone, span, steps)
  } by {
    stays_settled(@zone, span, @steps, step, @merge)
  }

  spec earlier = @pending
  var finished = List<Stay>()
  if visit_in(@zone, from, to) is some(visit) {
    starts_after_run = is_change and not @zone.has(from.angles[@zone.joint - 1])
    if edit @pending is some(stay)
        and not starts_after_run
        and stay.span.end.until(visit.start) <= @merge {
      spec shorter = stay.span

      // The stay so far ends by `from`, and the visit starts no sooner.
      proof either_side_of(from.time, shorter.end, visit.start)
      stay.extend(visit, from, to)
      proof covered_by_longer(@zone, @finished, shorter, visit, stay.span, @steps, step)
    } else {
      proof covered_by_new(@zone, before, visit, @steps, step)
      prove every span in @finished { is_too_late(span, visit.start, steps, @merge) } by {
        settled_is_apart(span, @steps, step, visit.start, @merge)
      }

      if @pending.take() is some(stay) {
        proof apart_is_settled(@zone, stay.span, visit, steps, @merge)
        proof closed_at_end(stay, @steps, step)
        finished.push(stay)
      }

      @pending = Stay.new(@zone, visit, from, to)
    }
  }

  if edit @pending is some(stay) {
    if is_change and stay.span.start.whole < to.time <= stay.span.end.whole { stay.changes += 1 }
    proof label_follows(earlier, stay, @steps, step)

    // A change never cuts a visit in two, but the stay is final as soon as the joint is out.
    if is_final(stay.span.end, to.time, if is_change or stay.changes > 0 { 0 } else { @merge }) {
      finished.push(stay)
      @pending = none
    }
  }

  @steps = proof_only(steps)
  @finished = proof_only(@finished + finished.map(stay => stay.span))
  finished
}

// Returns the zone's visit between two samples, if any, with its claims in this module's terms.
fn visit_in(zone: Zone, from: Sample, to: Sample) -> Span? {
  proved require from.time < to.time or from == to
  claim covers_all(zone, if result is some(span) { [span] } else { [] }, [Step { from, to }])
  claim if result is some(span) { is_real(zone, span, [Step { from, to }]) }
  claim if result is some(span) {
    span.start.whole <= span.time.whole <= span.end.whole and span.start.ceiling() <= to.time
  }

  zone.visit(from.point(zone.joint), to.point(zone.joint))
}

// Whether this zone's next row might yet come before that stay's.
fn ZoneWatch.holds_up(self, stay: Stay) -> Bool {
  @pending is some(pending) and not stay.comes_before(pending)
}

// Returns the stay that's left when the log ends with the sample `last`.
fn ZoneWatch.finish(self, last: Sample) -> Stay? {
  claim (result is none) == (@pending is none)
  claim if result is some(stay) {
    stay.zone == @zone
      and @pending?.span == stay.span
      and has_right_programs(stay, stay.span.end.whole, @steps)
  }

  stay = try @pending
  proof labeled_to_end(stay, @steps)
  if not @zone.has(last.angles[@zone.joint - 1]) { return stay }
  Stay { ..stay, open: if stay.open is :start { :both } else { :end } }
}

pub type Tracker {
  pub readonly arm: Arm,
  pub readonly merge: Merge,
  pub readonly last: Sample,
  pub readonly steps: ProofOnly<List<Step>>,     // the whole log so far
  pub readonly reported: ProofOnly<List<Stay>>,  // all that `advance` has returned
  watches: List<ZoneWatch>,
  // Final stays that wait for their turn. Only one that went on across a change of program has to,
  // and it's given by the next change, so there's at most one for each zone.
  held: List<Stay>,
}
  claim @steps.size > 0 and @steps[@steps.size - 1].to == @last
  claim every watch in @watches { watch.merge == @merge and watch.steps == @steps }
  // Each of the arm's zones is watched once.
  claim every watch in @watches { watch.zone.belongs_to(@arm) }
  claim every joint: Joint, kind: Kind, side: Side {
    if @arm.has_kind(joint, kind) {
      any watch in @watches { watch.zone == Zone.of(@arm, joint, kind, side) }
    }
  }
  claim every later in 0..@watches.size {
    every at in 0..later { @watches[at].zone.rank() < @watches[later].zone.rank() }
  }
  // What's been reported or held is just what the watches have finished.
  claim every watch in @watches {
    every span in watch.finished { has_stay(@reported + @held, watch.zone, span) }
  }
  claim every stay in @reported + @held {
    any watch in @watches { watch.zone == stay.zone and watch.finished.has(stay.span) }
  }
  claim is_in_order(@reported) and is_in_order(@held)
  // No row that's still to come belongs ahead of one that's been reported.
  claim every stay in @reported {
    stay.span.end.whole < @last.time
      and (every later in @held { stay.comes_before(later) })
      and every watch in @watches { not watch.holds_up(stay) }
  }
  claim every stay in @held { not is_due(stay.span, @steps, @merge) }
  claim is_timely(@steps) and every stay in @reported + @held { is_closed(stay, @steps) }

// Whether a stay is over by the latest sample, with its changes and its program right.
spec fn is_closed(stay: Stay, steps: [Step]) -> Bool {
  stay.span.end.whole < latest(steps) and has_right_programs(stay, stay.span.end.whole, steps)
}

spec fn has_stay(stays: [Stay], zone: Zone, span: Span) -> Bool {
  any stay in stays { stay.zone == zone and stay.span == span }
}

// Whether stays are in order of their exact ends, and then of their zones, with none repeated.
pub spec fn is_in_order(stays: [Stay]) -> Bool {
  every later in 0..stays.size {
    every at in 0..later {
      (a, b) = (stays[at], stays[later])
      a.span.end.is_before(b.span.end)
        or (not b.span.end.is_before(a.span.end) and a.zone.rank() < b.zone.rank())
    }
  }
}

// Whether no two stays are tied in the order of rows.
spec fn has_no_ties(stays: [Stay]) -> Bool {
  every later in 0..stays.size {
    every at in 0..later {
      stays[at].comes_before(stays[later]) or stays[later].comes_before(stays[at])
    }
  }
}

pub fn Tracker.new(arm: Arm, merge: Merge, first: Sample) -> Tracker {
  claim result.arm == arm and result.merge == merge and result.last == first
  claim result.steps == [Step { from: first, to: first }] and result.reported.size == 0

  Tracker {
    arm,
    merge,
    last: first,
    steps: proof_only([Step { from: first, to: first }]),
    reported: proof_only([]),
    watches: zones.of_arm(arm).map(zone => ZoneWatch.new(zone, merge, first)),
    held: [],
  }
}

// Moves on to the next sample, and returns the stays that no later one could change or put a row
// ahead of, in order.
pub fn Tracker.advance(edit self, next: Sample) -> List<Stay> {
  require @last.time < next.time
  claim @arm == old @arm and @merge == old @merge and @last == next
  claim @steps == old @steps + [Step { from: old @last, to: next }]
  claim identical(@reported, old @reported + result)

  // No stay is given before it's settled, or after it was due.
  claim every stay in result {
    is_settled(stay.span, @steps, @merge) and not is_due(stay.span, old @steps, @merge)
  }

  prove every stay in @reported + @held {
    is_closed(stay, @steps + [Step { from: @last, to: next }])
  } by {
    stays_closed(stay, @steps, Step { from: @last, to: next })
  }

  is_change = next.program != @last.program
  var finished = replace(edit @held, [])
  for at, edit watch in @watches {
    invariant every done in 0..at {
      (was, now) = ((old @watches)[done], @watches[done])
      now.zone == was.zone
        and now.merge == @merge
        and now.steps == @steps + [Step { from: @last, to: next }]
    }

    invariant every done in 0..at {
      every span in (old @watches)[done].finished { @watches[done].finished.has(span) }
    }

    // No stay that a watch finishes is lost.
    invariant every done in 0..at {
      every span in @watches[done].finished {
        (old @watches)[done].finished.has(span) or has_stay(finished, @watches[done].zone, span)
      }
    }

    invariant every stay in old @held { has_stay(finished, stay.zone, stay.span) }
    invariant every stay in finished {
      any each in @watches { each.zone == stay.zone and each.finished.has(stay.span) }
    }

    invariant every stay in finished { not is_due(stay.span, @steps, @merge) }
    invariant every stay in finished { is_closed(stay, @steps + [Step { from: @last, to: next }]) }
    invariant every earlier in @reported {
      every stay in finished { earlier.comes_before(stay) }
    }

    invariant every earlier in @reported {
      every each in @watches { not each.holds_up(earlier) }
    }

    finished.append(watch.advance(@last, next, is_change))
  }

  sort_rows(edit finished)
  spec sorted = finished
  prove every watch in @watches {
    every span in watch.finished { has_stay(@reported + sorted, watch.zone, span) }
  }

  if finished.find_where(stay => @watches.any(watch => watch.holds_up(stay))) is some(first_held) {
    @held = finished.split_off(first_held)
    proof held_are_not_due(@watches, @held, @steps + [Step { from: @last, to: next }], @merge)
  }

  proof split_keeps_stays(@reported, sorted, finished, @held)
  @steps = proof_only(@steps + [Step { from: @last, to: next }])
  @reported = proof_only(@reported + finished)
  @last = next
  finished
}

// Returns the stays that are left at the end of the log, in order.
pub fn Tracker.finish(self) -> List<Stay> {
  claim is_in_order(@reported + result)
  claim every stay in result { not is_due(stay.span, @steps, @merge) }

  // Every moment in a zone lies in one of that zone's stays.
  claim every joint: Joint, kind: Kind, side: Side {
    if @arm.has_kind(joint, kind) {
      is_covered(Zone.of(@arm, joint, kind, side), @reported + result, @steps)
    }
  }

  // It lies in no other, since a zone's stays are too far apart to merge, or the later began after
  // the last sample of the earlier's run.
  claim every a in @reported + result {
    every b in @reported + result {
      if a.zone == b.zone and a.span != b.span { are_apart(a.span, b.span, @steps, @merge) }
    }
  }

  // Two visits with a change of program between them are never merged, and nor is one that started
  // by a run's last sample with one that starts after it.
  claim every stay in @reported + result { starts_in_one_run(stay.zone, stay.span, @steps) }

  // The joint really had each stay's margin at its time, and never less, nor as little any earlier.
  claim every stay in @reported + result {
    stay.zone.belongs_to(@arm) and is_real(stay.zone, stay.span, @steps)
  }

  claim every stay in @reported + result { hides_nothing(stay.zone, stay.span, @steps) }

  // A stay counts its changes of program, and one with none is of the program that ran all through
  // it.
  claim every stay in @reported + result {
    stay.changes == count_changes(@steps, stay.span.start.whole, stay.span.end.whole)
      and hides_no_program(stay, @steps)
  }

  var left = copy @held
  for at, watch in @watches {
    invariant every done in @watches[..at] {
      every span in spans_of(done.pending) { has_stay(left, done.zone, span) }
    }

    invariant every stay in @held { has_stay(left, stay.zone, stay.span) }
    invariant every stay in left {
      any each in 0..@watches.size {
        @watches[each].zone == stay.zone
          and (@watches[each].finished.has(stay.span)
            or (each < at and @watches[each].pending?.span == stay.span))
      }
    }

    invariant every stay in left { not is_due(stay.span, @steps, @merge) }
    invariant every earlier in @reported {
      every stay in left { earlier.comes_before(stay) }
    }

    invariant has_no_ties(left)
    invariant every stay in left { has_right_programs(stay, stay.span.end.whole, @steps) }

    if watch.finish(@last) is some(stay) { left.push(stay) }
  }

  sort_rows(edit left)

  // The stays are just the watches' spans, so what's known of those carries over.
  spec all = @reported + left
  prove every watch in @watches {
    every span in watch.spans() { has_stay(all, watch.zone, span) }
  }

  prove every stay in all {
    any watch in @watches { watch.zone == stay.zone and watch.spans().has(stay.span) }
  }

  prove every watch in @watches { is_covered(watch.zone, all, @steps) } by {
    stays_cover(watch.zone, watch.spans(), all, @steps)
  }

  prove every watch in @watches { is_sound(watch.zone, watch.spans(), @steps, @merge) }
  prove every watch in @watches {
    every span in watch.spans() { hides_nothing(watch.zone, span, @steps) }
  } by {
    nothing_is_hidden(watch.zone, watch.spans(), @steps, @merge)
  }

  prove every stay in all {
    stay.changes == count_changes(@steps, stay.span.start.whole, stay.span.end.whole)
      and hides_no_program(stay, @steps)
  } by {
    no_program_is_hidden(stay, @steps)
  }

  prove every a in @watches {
    every b in @watches {
      if a.zone == b.zone { a.spans() == b.spans() }
    }
  }

  left
}

fn sort_rows(edit stays: List<Stay>) {
  proved require has_no_ties(stays)
  claim is_permutation(stays, old stays) and is_in_order(stays)

  // The sort needs `is_before` to be a true ordering.
  prove every a in stays {
    every b in stays {
      every c in stays {
        if a.span.end.is_before(c.span.end) {
          a.span.end.is_before(b.span.end) or b.span.end.is_before(c.span.end)
        }
      }
    }
  }

  stays.sort_with((a, b) => a.comes_before(b))
}
