// The terms that the claims about stays are written in. Nothing here runs.
part of stays

// The log so far

// Two samples in a row. A log's first step has its first sample as both.
pub data Step { from: Sample, to: Sample }

// The time of the latest sample.
spec fn latest(steps: [Step]) -> Int { steps.last()?.to.time else 0 }

// Whether each step goes forward in time or is the log's first, and none is later than the last.
spec fn is_timely(steps: [Step]) -> Bool {
  every step in steps {
    (step.from.time < step.to.time or step.from == step.to) and step.to.time <= latest(steps)
  }
}

// Whether the program changes later than `after`, and no later than `until`.
spec fn has_change(steps: [Step], after: Int, until: Int) -> Bool {
  opaque
  any step in steps {
    step.from.program != step.to.program and after < step.to.time <= until
  }
}

spec fn count_changes(steps: [Step], after: Int, until: Int) -> Int {
  opaque
  steps.count(step => step.from.program != step.to.program and after < step.to.time <= until)
}

// Where the joint was, and how close it came

spec fn is_in(zone: Zone, step: Step, share: Share) -> Bool {
  opaque
  zone.is_in(step.from.point(zone.joint), step.to.point(zone.joint), share)
}

// Whether the span includes this moment, whose room is no less than the span's margin.
spec fn accounts_for(zone: Zone, span: Span, step: Step, share: Share) -> Bool {
  opaque
  (from, to) = (step.from.point(zone.joint), step.to.point(zone.joint))
  span.covers(share.time(from, to)) and zone.is_no_worse(span.time, span.margin, from, to, share)
}

// Whether every moment in the zone is accounted for by one of the spans.
spec fn covers_all(zone: Zone, spans: [Span], steps: [Step]) -> Bool {
  opaque
  every step in steps {
    every share: Share {
      if is_in(zone, step, share) {
        any span in spans { accounts_for(zone, span, step, share) }
      }
    }
  }
}

// Whether every moment in the zone lies in one of the zone's stays.
spec fn is_covered(zone: Zone, stays: [Stay], steps: [Step]) -> Bool {
  opaque
  every step in steps {
    every share: Share {
      (from, to) = (step.from.point(zone.joint), step.to.point(zone.joint))
      if zone.is_in(from, to, share) {
        any stay in stays { stay.zone == zone and stay.span.covers(share.time(from, to)) }
      }
    }
  }
}

// Whether the span's time is inside it, and the joint really had its margin of room then.
spec fn is_real(zone: Zone, span: Span, steps: [Step]) -> Bool {
  opaque
  span.covers(span.time.exact()) and span.margin <= zone.width and any step in steps {
    zone.has_margin(span, step.from.point(zone.joint), step.to.point(zone.joint))
  }
}

// Whether no moment of the span, even in a gap, has less room than its margin.
spec fn hides_nothing(zone: Zone, span: Span, steps: [Step]) -> Bool {
  opaque
  every step in steps {
    every share: Share {
      (from, to) = (step.from.point(zone.joint), step.to.point(zone.joint))
      if span.covers(share.time(from, to)) {
        zone.is_no_worse(span.time, span.margin, from, to, share)
      }
    }
  }
}

// Which visits merge

// Whether a span took in no new visit after the last sample of the run in which it began.
//
// A span doesn't list its visits, so this looks at the steps from that sample on. Those are the
// steps by whose end the program has changed. A new visit would show in one of them in one of two
// ways:
// - The span goes on after `from`, though the joint is out of the zone there.
// - The span includes `to`, though the joint is out of the zone there, or has only just come back.
spec fn starts_in_one_run(zone: Zone, span: Span, steps: [Step]) -> Bool {
  opaque
  every step in steps {
    (from, to) = (step.from.angles[zone.joint - 1], step.to.angles[zone.joint - 1])
    if has_change(steps, span.start.whole, step.to.time) {
      (if span.start.ceiling() <= step.from.time < span.end.ceiling() { zone.has(from) })
        and if step.to.time <= span.end.whole {
          zone.has(to) and not zone.is_just_reached(from, to)
        }
    }
  }
}

// Whether the run that `start` is in has its last sample before `later`.
spec fn is_after_run(steps: [Step], start: Instant, later: Instant) -> Bool {
  opaque
  any step in steps {
    step.from.program != step.to.program
      and start.whole < step.to.time
      and step.from.time < later.ceiling()
  }
}

// Whether `later` starts too late to join `span`: by more than `merge`, or after its run's last
// sample.
spec fn is_too_late(span: Span, later: Instant, steps: [Step], merge: Merge) -> Bool {
  span.end.is_apart(later, merge)
    or (span.end.is_apart(later, 0) and is_after_run(steps, span.start, later))
}

spec fn are_apart(a: Span, b: Span, steps: [Step], merge: Merge) -> Bool {
  is_too_late(a, b.start, steps, merge) or is_too_late(b, a.start, steps, merge)
}

// A stay's `program` and `changes`

// Whether the stay has counted each change of program after its start, up to `until`, and if there
// was none, whether its own program ran all that time.
spec fn has_right_programs(stay: Stay, until: Int, steps: [Step]) -> Bool {
  opaque
  stay.changes == count_changes(steps, stay.span.start.whole, until)
    and (stay.changes > 0 or ran_alone(stay.program, stay.span.start, until, steps))
}

spec fn ran_alone(program: Text?, start: Instant, until: Int, steps: [Step]) -> Bool {
  opaque
  every step in steps {
    (if start.whole < step.to.time and step.from.time <= until { step.from.program == program })
      and if start.ceiling() <= step.to.time <= until { step.to.program == program }
  }
}

// Whether a pending stay's changes and program are right so far. Once the program has changed, the
// stay only goes on while the joint is in the zone.
spec fn has_right_programs_so_far(stay: Stay, steps: [Step]) -> Bool {
  has_right_programs(stay, latest(steps), steps)
    and stay.span.start.ceiling() <= latest(steps)
    and stay.span.start.whole <= stay.span.end.whole <= latest(steps)
    and (stay.changes > 0) == has_change(steps, stay.span.start.whole, latest(steps))
    and if stay.changes > 0 {
      stay.span.end.is_at(latest(steps))
    } else {
      steps.last() is some(step) and stay.program == step.to.program
    }
}

// Whether a stay ended before the latest sample, with its changes and its program right.
spec fn ended_with_right_programs(stay: Stay, steps: [Step]) -> Bool {
  stay.span.end.whole < latest(steps) and has_right_programs(stay, stay.span.end.whole, steps)
}

// Whether `program = P or changes > 0` is true of the stay, for each P that ran at one of its
// moments.
spec fn hides_no_program(stay: Stay, steps: [Step]) -> Bool {
  opaque
  every step in steps {
    every share: Share {
      (from, to) = (step.from.point(stay.zone.joint), step.to.point(stay.zone.joint))
      running = if share.part < share.total { step.from.program } else { step.to.program }
      if stay.span.covers(share.time(from, to)) { stay.program == running or stay.changes > 0 }
    }
  }
}

// When a stay is reported, and in what order

// Whether no later sample could change a stay, so that it may be reported. NOTES.md calls it
// final too.
spec fn is_final(span: Span, steps: [Step], merge: Merge) -> Bool {
  has_merge_run_out(span.end, latest(steps), merge)
    or (span.end.whole < latest(steps) and has_change(steps, span.start.whole, latest(steps)))
}

// Whether a stay has to have been reported by the latest sample. That's as soon as it's final,
// unless it went on across a change of program.
spec fn must_be_reported(span: Span, steps: [Step], merge: Merge) -> Bool {
  has_merge_run_out(span.end, latest(steps), merge)
    or has_change(steps, span.end.whole, latest(steps))
}

// Whether a stay of this zone that isn't final at `now` could end at `end`.
spec fn may_end_at(pending: Stay?, now: Int, end: Instant) -> Bool {
  now <= end.whole or (pending is some(stay) and stay.span.end == end)
}

// Whether stays are in order of their exact ends, and then of their zones, with none repeated.
pub spec fn is_in_order(stays: [Stay]) -> Bool {
  every later in 0..stays.size {
    every at in 0..later {
      (a, b) = (stays[at], stays[later])
      a.span.end.is_before(b.span.end)
        or (not b.span.end.is_before(a.span.end) and a.zone.rank() < b.zone.rank())
    }
  }
}

// Whether no two stays are tied in the order of rows.
spec fn has_no_ties(stays: [Stay]) -> Bool {
  every later in 0..stays.size {
    every at in 0..later {
      stays[at].comes_before(stays[later]) or stays[later].comes_before(stays[at])
    }
  }
}

// What a watch or a tracker holds

spec fn spans_of(pending: Stay?) -> [Span] {
  if pending is some(stay) { [stay.span] } else { [] }
}

spec fn ZoneWatch.spans(self) -> [Span] { @finished + spans_of(@pending) }

// Whether a zone's pending stay agrees with the latest sample. If the joint is in the zone, there
// is one, and it ends at that sample. Otherwise any that there is ended sooner, and could still
// merge.
spec fn matches_last_sample(zone: Zone, merge: Merge, pending: Stay?, last: Sample) -> Bool {
  is_inside = zone.has(last.angles[zone.joint - 1])
  stay = pending else return not is_inside
  stay.zone == zone
    and stay.span.start.whole <= stay.span.end.whole
    and not has_merge_run_out(stay.span.end, last.time, merge)
    and if is_inside { stay.span.end.is_at(last.time) } else { stay.span.end.whole < last.time }
}

spec fn has_stay(stays: [Stay], zone: Zone, span: Span) -> Bool {
  any stay in stays { stay.zone == zone and stay.span == span }
}
