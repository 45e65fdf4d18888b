// Follows one zone from sample to sample, and joins its visits into stays.
part of stays

// One zone, and its stay that isn't final yet.
type ZoneWatch {
  zone: Zone,
  merge: Merge,
  pending: Stay?,
  steps: ProofOnly<List<Step>>,
  finished: ProofOnly<List<Span>>,  // of the stays that `advance` has returned
}
  claim @steps.size > 0 and is_timely(@steps)
  claim covers_all(@zone, @finished + spans_of(@pending), @steps)
  claim every span in @finished {
    is_real(@zone, span, @steps) and is_final(span, @steps, @merge)
  }
  claim every a in @finished {
    every b in @finished { a == b or are_apart(a, b, @steps, @merge) }
  }
  claim every span in @finished { starts_in_one_run(@zone, span, @steps) }
  claim matches_last_sample(@zone, @merge, @pending, @steps[@steps.size - 1].to)
  claim if @pending is some(stay) {
    is_real(@zone, stay.span, @steps)
      and starts_in_one_run(@zone, stay.span, @steps)
      and has_right_programs_so_far(stay, @steps)
      and not must_be_reported(stay.span, @steps, @merge)
  }
  claim if @pending is some(stay) {
    every span in @finished {
      is_too_late(span, stay.span.start, @steps, @merge) and span.end.is_before(stay.span.end)
    }
  }

fn ZoneWatch.new(zone: Zone, merge: Merge, first: Sample) -> ZoneWatch {
  claim result.zone == zone and result.merge == merge and result.finished.size == 0
  claim result.steps == [Step { from: first, to: first }]

  visit = visit_in(zone, first, first)
  ZoneWatch {
    zone,
    merge,
    pending: visit.map(span => Stay.new(zone, span, first, first)),
    steps: proof_only([Step { from: first, to: first }]),
    finished: proof_only([]),
  }
}

// Follows the joint from one sample to the next, and returns the stays that become final.
// `is_change` says whether the program changes at `to`.
fn ZoneWatch.advance(edit self, from: Sample, to: Sample, is_change: Bool) -> List<Stay> {
  proved require from == @steps[@steps.size - 1].to and from.time < to.time
  proved require is_change == (from.program != to.program)
  claim @zone == old @zone and @merge == old @merge and @steps == old @steps + [Step { from, to }]
  claim @finished == old @finished + result.map(stay => stay.span)
  claim every stay in result {
    stay.zone == @zone
      and not must_be_reported(stay.span, old @steps, @merge)
      and every span in old @finished { span.end.is_before(stay.span.end) }
  }

  claim every stay in result { ended_with_right_programs(stay, @steps) }

  // No stay ends any sooner than was known.
  claim every stay in result { may_end_at(old @pending, from.time, stay.span.end) }
  claim if @pending is some(stay) { may_end_at(old @pending, from.time, stay.span.end) }

  // Without merging, a stay begins just where the joint enters the zone. No other's start moves.
  claim @spans().size >= (old self).spans().size
    and every at, span in (old self).spans() { @spans()[at].start == span.start }
  claim if @merge == 0 {
    (a, b) = (from.point(@zone.joint), to.point(@zone.joint))
    count = (old self).spans().size
    if @zone.is_entered(a.angle, b.angle) {
      @spans().size == count + 1 and line_meets(a, b, @zone.edge(a.angle), @spans()[count].start)
    } else {
      @spans().size == count
    }
  }

  claim result.size <= 1 or (result.size == 2 and result[0].span.end.is_before(result[1].span.end))

  spec step = Step { from, to }
  spec (before, steps) = (@finished + spans_of(@pending), @steps + [step])

  proof one_more_step(@steps, step)

  // A later sample does nothing to a stay that's final.
  prove every span in @finished {
    span.end.whole < from.time
      and is_final(span, steps, @merge)
      and is_real(@zone, span, steps)
      and starts_in_one_run(@zone, span, steps)
  }

  // Most zones are idle at most samples, and leaving early makes a quiet log about 6% faster.
  found = visit_in(@zone, from, to)
  if found is none and @pending is none {
    @steps = proof_only(steps)
    return []
  }

  spec earlier = @pending
  prove every span in spans_of(earlier) {
    is_real(@zone, span, steps)
      and if span.end.whole < from.time { starts_in_one_run(@zone, span, steps) }
  }

  var finished = List<Stay>()
  if found is some(visit) {
    if edit @pending is some(stay) and stay.takes_in(visit, from, is_change, @merge) {
      spec shorter = stay.span

      // The stay so far ends by `from`, and the visit starts no sooner.
      proof either_side_of(from.time, shorter.end, visit.start)
      stay.extend(visit, from, to)
      proof covered_by_longer(@zone, @finished, shorter, visit, stay.span, @steps, step)
      proof longer_in_one_run(@zone, shorter, stay.span, @steps, step)
    } else {
      proof covered_by_new(@zone, before, visit, @steps, step)
      prove every span in @finished { is_too_late(span, visit.start, steps, @merge) } by {
        final_is_apart(span, @steps, step, visit.start, @merge)
      }

      if @pending.take() is some(stay) {
        proof apart_is_final(@zone, stay.span, visit, steps, @merge)
        proof programs_right_once_ended(stay, @steps, step)
        finished.push(stay)
      }

      proof visit_in_one_run(@zone, visit, @steps, step)
      @pending = Stay.new(@zone, visit, from, to)
    }
  }

  if edit @pending is some(stay) {
    if is_change { stay.count_change(to.time) }
    proof programs_follow_step(earlier, stay, @steps, step)
    if not stay.can_grow(to.time, is_change, @merge) {
      finished.push(stay)
      @pending = none
    }
  }

  prove every stay in finished {
    is_real(@zone, stay.span, steps)
      and is_final(stay.span, steps, @merge)
      and starts_in_one_run(@zone, stay.span, steps)
  }

  @steps = proof_only(steps)
  @finished = proof_only(@finished + finished.map(stay => stay.span))
  finished
}

// Returns the zone's visit between two samples, if any, with its claims in this module's terms.
fn visit_in(zone: Zone, from: Sample, to: Sample) -> Span? {
  proved require from.time < to.time or from == to
  claim covers_all(zone, if result is some(span) { [span] } else { [] }, [Step { from, to }])
  claim if result is some(span) { is_real(zone, span, [Step { from, to }]) }
  claim if result is some(span) {
    span.start.whole <= span.time.whole <= span.end.whole and span.start.ceiling() <= to.time
  }

  zone.visit(from.point(zone.joint), to.point(zone.joint))
}

// Whether this zone's next row might yet come before that stay's.
fn ZoneWatch.holds_up(self, stay: Stay) -> Bool {
  @pending is some(pending) and not stay.comes_before(pending)
}

// Returns the stay that's left when the log ends with the sample `last`.
fn ZoneWatch.finish(self, last: Sample) -> Stay? {
  claim (result is none) == (@pending is none)
  claim if result is some(stay) {
    stay.zone == @zone
      and @pending?.span == stay.span
      and has_right_programs(stay, stay.span.end.whole, @steps)
  }

  stay = try @pending
  proof programs_right_to_end(stay, @steps)
  if not @zone.has(last.angles[@zone.joint - 1]) { return stay }
  Stay { ..stay, open: if stay.open is :start { :both } else { :end } }
}
