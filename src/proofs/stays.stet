// Lemmas for the claims about stays.
part of stays

proof fn covered_by_new(zone: Zone, spans: [Span], visit: Span, steps: [Step], step: Step) {
  require covers_all(zone, spans, steps), covers_all(zone, [visit], [step])
  claim covers_all(zone, spans + [visit], steps + [step])
}

// Whether `joined` is a span together with a later visit.
spec fn is_join(span: Span, visit: Span, joined: Span) -> Bool {
  worst = if visit.margin < span.margin { visit } else { span }
  span.end.exact().is_at_most(visit.start.exact())
    and joined == Span { start: span.start, end: visit.end, time: worst.time, margin: worst.margin }
}

proof fn either_side_of(time: Int, end: Instant, start: Instant) {
  require end.whole < time or end.is_at(time), time <= start.whole
  claim end.exact().is_at_most(start.exact())
}

// Merging hides nothing: the joined span accounts for each moment that either part did.
proof fn join_accounts(
  zone: Zone,
  span: Span,
  visit: Span,
  joined: Span,
  step: Step,
  share: Share,
) {
  require is_join(span, visit, joined)
  require span.covers(span.time.exact()), visit.covers(visit.time.exact())
  require accounts_for(zone, span, step, share) or accounts_for(zone, visit, step, share)
  claim accounts_for(zone, joined, step, share)

  unfold accounts_for(zone, visit, step, share)
  moment = share.time(step.from.point(zone.joint), step.to.point(zone.joint))
  join_is_in_order(span, visit, joined)
  in_order(moment, span.end.exact(), visit.end.exact())
  in_order(span.time.exact(), visit.start.exact(), moment)
}

proof fn join_is_in_order(span: Span, visit: Span, joined: Span) {
  require is_join(span, visit, joined)
  require span.covers(span.time.exact()), visit.covers(visit.time.exact())
  claim span.time.exact().is_at_most(visit.start.exact())
  claim span.start.exact().is_at_most(visit.start.exact())
  claim span.end.exact().is_at_most(visit.end.exact())
  claim joined.covers(joined.time.exact())
}

proof fn covered_by_longer(
  zone: Zone,
  finished: [Span],
  span: Span,
  visit: Span,
  joined: Span,
  steps: [Step],
  step: Step,
) {
  require is_join(span, visit, joined)
  require is_real(zone, span, steps + [step]), is_real(zone, visit, steps + [step])
  require covers_all(zone, finished + [span], steps), covers_all(zone, [visit], [step])
  claim covers_all(zone, finished + [joined], steps + [step])
  claim is_real(zone, joined, steps + [step])

  join_is_in_order(span, visit, joined)
  prove every each in steps + [step] {
    every share: Share {
      if accounts_for(zone, span, each, share) or accounts_for(zone, visit, each, share) {
        accounts_for(zone, joined, each, share)
      }
    }
  } by {
    join_accounts(zone, span, visit, joined, each, share)
  }
}

proof fn one_more_step(steps: [Step], step: Step) {
  claim every after: Int, until: Int {
    has_change(steps + [step], after, until)
      == (has_change(steps, after, until)
        or (step.from.program != step.to.program and after < step.to.time <= until))
  }

  claim every start: Instant, later: Instant {
    if is_after_run(steps, start, later) { is_after_run(steps + [step], start, later) }
  }
}

// No visit that begins after a stay is final could have joined it.
proof fn final_is_apart(span: Span, steps: [Step], step: Step, start: Instant, merge: Merge) {
  require is_final(span, steps, merge), is_timely(steps)
  require latest(steps) <= start.whole, not start.is_at(latest(steps))
  claim is_too_late(span, start, steps + [step], merge)
}

// A stay is final once a visit has begun that's too late to join it.
proof fn apart_is_final(zone: Zone, span: Span, visit: Span, steps: [Step], merge: Merge) {
  require is_too_late(span, visit.start, steps, merge),
    is_real(zone, visit, steps),
    is_timely(steps)
  require visit.end.is_at(latest(steps)) or visit.end.whole < latest(steps)
  claim is_final(span, steps, merge) and span.end.is_before(visit.end)

  in_order(visit.start.exact(), visit.time.exact(), visit.end.exact())
  in_order(visit.start.exact(), visit.end.exact(), Instant.at(latest(steps)).exact())
  wholes_in_order(visit.start, visit.end)
  prove span.end.whole < latest(steps)
}

proof fn wholes_in_order(a: Instant, b: Instant) {
  claim if a.exact().is_at_most(b.exact()) { a.whole <= b.whole }
  claim if a.whole < b.whole { a.is_before(b) }
}

// A span that goes on into one more step still has no visit from after its run.
proof fn longer_in_one_run(zone: Zone, span: Span, longer: Span, steps: [Step], step: Step) {
  require is_timely(steps), latest(steps) == step.from.time < step.to.time
  require starts_in_one_run(zone, span, steps), longer.start == span.start

  spec (from, to) = (step.from.angles[zone.joint - 1], step.to.angles[zone.joint - 1])

  require if has_change(steps + [step], span.start.whole, step.to.time) {
    zone.has(from) and span.end.is_at(step.from.time)
  }

  require zone.has(to) or longer.end.whole < step.to.time

  claim starts_in_one_run(zone, longer, steps + [step])
}

// Nor has a span that's just one visit in that step.
proof fn visit_in_one_run(zone: Zone, visit: Span, steps: [Step], step: Step) {
  require is_timely(steps), latest(steps) == step.from.time < step.to.time
  require step.from.time <= visit.start.whole

  spec (from, to) = (step.from.angles[zone.joint - 1], step.to.angles[zone.joint - 1])

  require zone.has(from) or not visit.start.is_at(step.from.time)
  require zone.has(to) or visit.end.whole < step.to.time
  require if zone.is_just_reached(from, to) { visit.start.is_at(step.to.time) }

  claim starts_in_one_run(zone, visit, steps + [step])
}

// A stay that ends later never has to be reported sooner, so those behind a pending one may wait.
proof fn held_may_wait(watches: [ZoneWatch], held: [Stay], steps: [Step], merge: Merge) {
  require every watch in watches { watch.merge == merge and watch.steps == steps }
  require is_in_order(held), held.size > 0, any watch in watches { watch.holds_up(held[0]) }
  claim every stay in held { not must_be_reported(stay.span, steps, merge) }

  if watches.first_where(watch => watch.holds_up(held[0])) is some(watch)
      and watch.pending is some(pending) {
    deadlines_in_order(pending.span, held[0].span, steps, merge)

    // The rest end no sooner than the first.
    prove every stay in held { not must_be_reported(stay.span, steps, merge) }
  }
}

proof fn deadlines_in_order(span: Span, later: Span, steps: [Step], merge: Merge) {
  claim if must_be_reported(later, steps, merge) and not later.end.is_before(span.end) {
    must_be_reported(span, steps, merge)
  }
}

proof fn split_keeps_stays(reported: [Stay], all: [Stay], given: [Stay], held: [Stay]) {
  require identical(given + held, all)
  claim identical(reported + given + held, reported + all)
}

proof fn stays_cover(zone: Zone, spans: [Span], stays: [Stay], steps: [Step]) {
  require covers_all(zone, spans, steps), every span in spans { has_stay(stays, zone, span) }
  claim is_covered(zone, stays, steps)
}

// What a watch knows of its spans.
spec fn is_sound(zone: Zone, spans: [Span], steps: [Step], merge: Merge) -> Bool {
  covers_all(zone, spans, steps) and every a in spans {
    is_real(zone, a, steps) and every b in spans { a == b or are_apart(a, b, steps, merge) }
  }
}

// A moment of a span is either out of the zone, where there's more room, or accounted for by that
// very span, since no other includes it.
proof fn nothing_is_hidden(zone: Zone, spans: [Span], steps: [Step], merge: Merge) {
  require is_sound(zone, spans, steps, merge)
  claim every span in spans { hides_nothing(zone, span, steps) }

  prove every span in spans {
    every step in steps {
      every share: Share {
        if span.covers(share.time(step.from.point(zone.joint), step.to.point(zone.joint))) {
          accounts_for(zone, span, step, share)
        }
      }
    }
  } by {
    moment_is_accounted(zone, spans, span, steps, step, share, merge)
  }
}

proof fn moment_is_accounted(
  zone: Zone,
  spans: [Span],
  span: Span,
  steps: [Step],
  step: Step,
  share: Share,
  merge: Merge,
) {
  require is_sound(zone, spans, steps, merge), spans.has(span), steps.has(step)

  spec moment = share.time(step.from.point(zone.joint), step.to.point(zone.joint))
  claim if span.covers(moment) { accounts_for(zone, span, step, share) }

  unfold covers_all(zone, spans, steps)
  unfold is_real(zone, span, steps)
  if is_in(zone, step, share)
      and spans.first_where(each => accounts_for(zone, each, step, share)) is some(other) {
    share_no_moment(span, other, moment, steps, merge)
  }
}

proof fn share_no_moment(a: Span, b: Span, moment: Fraction, steps: [Step], merge: Merge) {
  claim if are_apart(a, b, steps, merge) { not (a.covers(moment) and b.covers(moment)) }
}

proof fn counts_any(steps: [Step], after: Int, until: Int) {
  claim count_changes(steps, after, until) >= 0
  claim (count_changes(steps, after, until) > 0) == has_change(steps, after, until)
}

proof fn programs_remain_right(stay: Stay, steps: [Step], step: Step) {
  require ended_with_right_programs(stay, steps), latest(steps) == step.from.time < step.to.time
  claim ended_with_right_programs(stay, steps + [step])
}

proof fn programs_right_to_end(stay: Stay, steps: [Step]) {
  require has_right_programs_so_far(stay, steps)
  claim has_right_programs(stay, stay.span.end.whole, steps)
}

proof fn programs_right_once_ended(stay: Stay, steps: [Step], step: Step) {
  require has_right_programs_so_far(stay, steps), stay.span.end.whole < latest(steps)
  require latest(steps) == step.from.time < step.to.time
  claim ended_with_right_programs(stay, steps + [step])
}

// `stay` is a watch's stay after one more step, and either goes on from `earlier` or is new.
proof fn programs_follow_step(earlier: Stay?, stay: Stay, steps: [Step], step: Step) {
  require is_timely(steps), steps.last()?.to == step.from, step.from.time < step.to.time

  spec (start, end) = (stay.span.start, stay.span.end)
  spec is_change = step.from.program != step.to.program
  spec added = Int(is_change and start.whole < step.to.time <= end.whole)

  require start.whole <= end.whole, start.ceiling() <= step.to.time
  require end.whole < step.to.time or end.is_at(step.to.time)
  require if step.from.time < start.ceiling() {
    stay.changes == added
      and (stay.program == step.from.program and start.whole < step.to.time
        or stay.program == step.to.program and end.whole == step.to.time)
  } else {
    earlier is some(was)
      and has_right_programs_so_far(was, steps)
      and was.span.start == start
      and was.span.end.whole <= end.whole
      and stay.changes == was.changes + added
      and (stay.program == was.program
        or stay.program == step.from.program
        or stay.program == step.to.program and end.whole == step.to.time)
  }

  claim if end.whole < step.to.time { ended_with_right_programs(stay, steps + [step]) }
  claim if end.whole == step.to.time or not (is_change or stay.changes > 0) {
    has_right_programs_so_far(stay, steps + [step])
  }

  counts_any(steps, start.whole, step.from.time)
}

proof fn no_program_is_hidden(stay: Stay, steps: [Step]) {
  require has_right_programs(stay, stay.span.end.whole, steps), is_timely(steps)
  claim stay.changes == count_changes(steps, stay.span.start.whole, stay.span.end.whole)
  claim hides_no_program(stay, steps)

  prove every step in steps {
    every share: Share {
      (from, to) = (step.from.point(stay.zone.joint), step.to.point(stay.zone.joint))
      running = if share.part < share.total { step.from.program } else { step.to.program }
      if stay.span.covers(share.time(from, to)) { stay.program == running or stay.changes > 0 }
    }
  } by {
    meets_step(stay.span, step.from.point(stay.zone.joint), step.to.point(stay.zone.joint), share)
  }
}

// Where a span has a moment between two samples, this is how its ends compare with their times.
proof fn meets_step(span: Span, from: Point, to: Point, share: Share) {
  require from.time <= to.time
  claim if span.covers(share.time(from, to)) {
    if share.part < share.total and from.time < to.time {
      span.start.whole < to.time and from.time <= span.end.whole
    } else {
      span.start.ceiling() <= to.time <= span.end.whole
    }
  }

  moment = share.time(from, to)
  prove from.time * share.total <= moment.top <= to.time * share.total
  against_whole(span.start, moment, to.time)
}

proof fn against_whole(time: Instant, moment: Fraction, whole: Int) {
  spec scaled = whole * moment.bottom
  claim if time.exact().is_at_most(moment) and moment.top < scaled { time.whole < whole }
  claim if time.exact().is_at_most(moment) and moment.top <= scaled { time.ceiling() <= whole }
}
