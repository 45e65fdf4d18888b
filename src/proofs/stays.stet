// Lemmas for stays.stet.
part of stays

proof fn covered_by_new(zone: Zone, spans: [Span], visit: Span, steps: [Step], step: Step) {
  require covers_all(zone, spans, steps), covers_all(zone, [visit], [step])
  claim covers_all(zone, spans + [visit], steps + [step])
}

// Whether `joined` is a span together with a later visit.
spec fn is_join(span: Span, visit: Span, joined: Span) -> Bool {
  worst = if visit.margin < span.margin { visit } else { span }
  span.end.exact().is_at_most(visit.start.exact())
    and joined == Span { start: span.start, end: visit.end, time: worst.time, margin: worst.margin }
}

// Merging hides nothing: the joined span accounts for each moment that either part did.
proof fn join_accounts(
  zone: Zone,
  span: Span,
  visit: Span,
  joined: Span,
  step: Step,
  share: Share,
) {
  require is_join(span, visit, joined)
  require span.covers(span.time.exact()), visit.covers(visit.time.exact())
  require accounts_for(zone, span, step, share) or accounts_for(zone, visit, step, share)
  claim accounts_for(zone, joined, step, share)

  unfold accounts_for(zone, span, step, share)
  unfold accounts_for(zone, visit, step, share)
  moment = share.time(step.from.point(zone.joint), step.to.point(zone.joint))
  join_is_in_order(span, visit, joined)
  in_order(moment, span.end.exact(), visit.end.exact())
  in_order(span.time.exact(), visit.start.exact(), moment)
}

proof fn join_is_in_order(span: Span, visit: Span, joined: Span) {
  require is_join(span, visit, joined)
  require span.covers(span.time.exact()), visit.covers(visit.time.exact())
  claim span.time.exact().is_at_most(visit.start.exact())
  claim span.start.exact().is_at_most(visit.start.exact())
  claim span.end.exact().is_at_most(visit.end.exact())
  claim joined.covers(joined.time.exact())

  in_order(span.time.exact(), span.end.exact(), visit.end.exact())
}

proof fn covered_by_longer(
  zone: Zone,
  finished: [Span],
  span: Span,
  visit: Span,
  joined: Span,
  steps: [Step],
  step: Step,
) {
  require is_join(span, visit, joined)
  require is_real(zone, span, steps + [step]), is_real(zone, visit, steps + [step])
  require covers_all(zone, finished + [span], steps), covers_all(zone, [visit], [step])
  claim covers_all(zone, finished + [joined], steps + [step])
  claim is_real(zone, joined, steps + [step])

  join_is_in_order(span, visit, joined)
  prove every each in steps + [step] {
    every share: Share {
      if accounts_for(zone, span, each, share) or accounts_for(zone, visit, each, share) {
        accounts_for(zone, joined, each, share)
      }
    }
  } by {
    join_accounts(zone, span, visit, joined, each, share)
  }
}

// No visit that begins after a stay is final could have joined it.
proof fn final_is_apart(end: Instant, now: Int, start: Instant, merge: Merge) {
  require is_final(end, now, merge), now <= start.whole, not start.is_at(now)
  claim end.is_apart(start, merge)
}

// A stay is final once a visit has begun that's too late to join it.
proof fn apart_is_final(
  zone: Zone,
  end: Instant,
  visit: Span,
  steps: [Step],
  now: Int,
  merge: Merge,
) {
  require end.is_apart(visit.start, merge), is_real(zone, visit, steps)
  require visit.end.is_at(now) or visit.end.whole < now
  claim is_final(end, now, merge) and end.is_before(visit.end)

  in_order(visit.start.exact(), visit.time.exact(), visit.end.exact())
  in_order(visit.start.exact(), visit.end.exact(), Instant.at(now).exact())
}

// Stays that were final by `now` end before any that weren't.
proof fn still_in_order(earlier: [Stay], later: [Stay], now: Int, merge: Merge) {
  require is_in_order(earlier), every stay in earlier { is_final(stay.span.end, now, merge) }
  require is_in_order(later), every stay in later { not is_final(stay.span.end, now, merge) }
  claim is_in_order(earlier + later)

  prove every a in earlier {
    every b in later { a.span.end.is_before(b.span.end) }
  }
}

proof fn stays_cover(zone: Zone, spans: [Span], stays: [Stay], steps: [Step]) {
  require covers_all(zone, spans, steps), every span in spans { has_stay(stays, zone, span) }
  claim is_covered(zone, stays, steps)
}

// What a watch knows of its spans.
spec fn is_sound(zone: Zone, spans: [Span], steps: [Step], merge: Merge) -> Bool {
  covers_all(zone, spans, steps) and every a in spans {
    is_real(zone, a, steps) and every b in spans { a == b or are_apart(a, b, merge) }
  }
}

// A moment of a span is either out of the zone, where there's more room, or accounted for by that
// very span, since no other includes it.
proof fn nothing_is_hidden(zone: Zone, spans: [Span], steps: [Step], merge: Merge) {
  require is_sound(zone, spans, steps, merge)
  claim every span in spans { hides_nothing(zone, span, steps) }

  prove every span in spans {
    every step in steps {
      every share: Share {
        if span.covers(share.time(step.from.point(zone.joint), step.to.point(zone.joint))) {
          accounts_for(zone, span, step, share)
        }
      }
    }
  } by {
    moment_is_accounted(zone, spans, span, steps, step, share, merge)
  }
}

proof fn moment_is_accounted(
  zone: Zone,
  spans: [Span],
  span: Span,
  steps: [Step],
  step: Step,
  share: Share,
  merge: Merge,
) {
  require is_sound(zone, spans, steps, merge), spans.has(span), steps.has(step)

  spec moment = share.time(step.from.point(zone.joint), step.to.point(zone.joint))
  claim if span.covers(moment) { accounts_for(zone, span, step, share) }

  unfold covers_all(zone, spans, steps)
  unfold is_real(zone, span, steps)
  if is_in(zone, step, share)
      and spans.first_where(each => accounts_for(zone, each, step, share)) is some(other) {
    share_no_moment(span, other, moment, merge)
  }
}

proof fn share_no_moment(a: Span, b: Span, moment: Fraction, merge: Merge) {
  claim if are_apart(a, b, merge) { not (a.covers(moment) and b.covers(moment)) }
}
