// Watches all of an arm's zones, and reports their stays in the order of rows.
part of stays

pub type Tracker {
  pub readonly arm: Arm,
  pub readonly merge: Merge,
  pub readonly last: Sample,
  pub readonly steps: ProofOnly<List<Step>>,     // the whole log so far
  pub readonly reported: ProofOnly<List<Stay>>,  // all that `advance` has returned
  watches: List<ZoneWatch>,
  // Final stays that wait for their turn. Only one that went on across a change of program has to,
  // and it's reported by the next change, so there's at most one for each zone.
  held: List<Stay>,
}
  claim @steps.size > 0 and @steps[@steps.size - 1].to == @last
  claim every watch in @watches { watch.merge == @merge and watch.steps == @steps }
  // Each of the arm's zones is watched once.
  claim every watch in @watches { watch.zone.belongs_to(@arm) }
  claim every joint: Joint, kind: Kind, side: Side {
    if @arm.has_kind(joint, kind) {
      any watch in @watches { watch.zone == Zone.of(@arm, joint, kind, side) }
    }
  }
  claim every later in 0..@watches.size {
    every at in 0..later { @watches[at].zone.rank() < @watches[later].zone.rank() }
  }
  // What's been reported or held is just what the watches have finished.
  claim every watch in @watches {
    every span in watch.finished { has_stay(@reported + @held, watch.zone, span) }
  }
  claim every stay in @reported + @held {
    any watch in @watches { watch.zone == stay.zone and watch.finished.has(stay.span) }
  }
  claim is_in_order(@reported) and is_in_order(@held)
  // No row that's still to come belongs ahead of one that's been reported.
  claim every stay in @reported {
    stay.span.end.whole < @last.time
      and (every later in @held { stay.comes_before(later) })
      and every watch in @watches { not watch.holds_up(stay) }
  }
  claim every stay in @held { not must_be_reported(stay.span, @steps, @merge) }
  claim is_timely(@steps)
    and every stay in @reported + @held { ended_with_right_programs(stay, @steps) }

pub fn Tracker.new(arm: Arm, merge: Merge, first: Sample) -> Tracker {
  claim result.arm == arm and result.merge == merge and result.last == first
  claim result.steps == [Step { from: first, to: first }] and result.reported.size == 0

  Tracker {
    arm,
    merge,
    last: first,
    steps: proof_only([Step { from: first, to: first }]),
    reported: proof_only([]),
    watches: zones.of_arm(arm).map(zone => ZoneWatch.new(zone, merge, first)),
    held: [],
  }
}

// Moves on to the next sample, and returns the stays that no later one could change or put a row
// ahead of, in order.
pub fn Tracker.advance(edit self, next: Sample) -> List<Stay> {
  require @last.time < next.time
  claim @arm == old @arm and @merge == old @merge and @last == next
  claim @steps == old @steps + [Step { from: old @last, to: next }]
  claim identical(@reported, old @reported + result)

  // No stay is reported before it's final, or later than it must be.
  claim every stay in result {
    is_final(stay.span, @steps, @merge) and not must_be_reported(stay.span, old @steps, @merge)
  }

  spec step = Step { from: @last, to: next }
  spec steps = @steps + [step]

  prove every stay in @reported + @held { ended_with_right_programs(stay, steps) } by {
    programs_remain_right(stay, @steps, step)
  }

  is_change = next.program != @last.program
  var finished = replace(edit @held, [])
  for at, edit watch in @watches {
    invariant every done in 0..at {
      (was, now) = ((old @watches)[done], @watches[done])
      now.zone == was.zone and now.merge == @merge and now.steps == steps
    }

    invariant every done in 0..at {
      every span in (old @watches)[done].finished { @watches[done].finished.has(span) }
    }

    // No stay that a watch finishes is lost.
    invariant every done in 0..at {
      every span in @watches[done].finished {
        (old @watches)[done].finished.has(span) or has_stay(finished, @watches[done].zone, span)
      }
    }

    invariant every stay in old @held { has_stay(finished, stay.zone, stay.span) }
    invariant every stay in finished {
      any each in @watches { each.zone == stay.zone and each.finished.has(stay.span) }
    }

    invariant every stay in finished { not must_be_reported(stay.span, @steps, @merge) }
    invariant every stay in finished { ended_with_right_programs(stay, steps) }
    invariant every earlier in @reported {
      every stay in finished { earlier.comes_before(stay) }
    }

    invariant every earlier in @reported {
      every each in @watches { not each.holds_up(earlier) }
    }

    finished.append(watch.advance(@last, next, is_change))
  }

  sort_rows(edit finished)
  spec sorted = finished
  prove every watch in @watches {
    every span in watch.finished { has_stay(@reported + sorted, watch.zone, span) }
  }

  if finished.find_where(stay => @watches.any(watch => watch.holds_up(stay))) is some(first_held) {
    @held = finished.split_off(first_held)
    proof held_may_wait(@watches, @held, steps, @merge)
  }

  proof split_keeps_stays(@reported, sorted, finished, @held)
  @steps = proof_only(steps)
  @reported = proof_only(@reported + finished)
  @last = next
  finished
}

// Returns the stays that are left at the end of the log, in order.
pub fn Tracker.finish(self) -> List<Stay> {
  claim is_in_order(@reported + result)
  claim every stay in result { not must_be_reported(stay.span, @steps, @merge) }

  // Every moment in a zone lies in one of that zone's stays.
  claim every joint: Joint, kind: Kind, side: Side {
    if @arm.has_kind(joint, kind) {
      is_covered(Zone.of(@arm, joint, kind, side), @reported + result, @steps)
    }
  }

  // It lies in no other, since a zone's stays are too far apart to merge, or the later began after
  // the last sample of the earlier's run.
  claim every a in @reported + result {
    every b in @reported + result {
      if a.zone == b.zone and a.span != b.span { are_apart(a.span, b.span, @steps, @merge) }
    }
  }

  // Two visits with a change of program between them are never merged, and nor is one that started
  // by a run's last sample with one that starts after it.
  claim every stay in @reported + result { starts_in_one_run(stay.zone, stay.span, @steps) }

  // The joint really had each stay's margin at its time, and never less, nor as little any earlier.
  claim every stay in @reported + result {
    stay.zone.belongs_to(@arm) and is_real(stay.zone, stay.span, @steps)
  }

  claim every stay in @reported + result { hides_nothing(stay.zone, stay.span, @steps) }

  // A stay counts its changes of program, and one with none is of the program that ran all through
  // it.
  claim every stay in @reported + result {
    stay.changes == count_changes(@steps, stay.span.start.whole, stay.span.end.whole)
      and hides_no_program(stay, @steps)
  }

  var left = copy @held
  for at, watch in @watches {
    invariant every done in @watches[..at] {
      every span in spans_of(done.pending) { has_stay(left, done.zone, span) }
    }

    invariant every stay in @held { has_stay(left, stay.zone, stay.span) }
    invariant every stay in left {
      any each in 0..@watches.size {
        @watches[each].zone == stay.zone
          and (@watches[each].finished.has(stay.span)
            or (each < at and @watches[each].pending?.span == stay.span))
      }
    }

    invariant every stay in left { not must_be_reported(stay.span, @steps, @merge) }
    invariant every earlier in @reported {
      every stay in left { earlier.comes_before(stay) }
    }

    invariant has_no_ties(left)
    invariant every stay in left { has_right_programs(stay, stay.span.end.whole, @steps) }

    if watch.finish(@last) is some(stay) { left.push(stay) }
  }

  sort_rows(edit left)

  // The stays are just the watches' spans, so what's known of those carries over.
  spec all = @reported + left
  prove every watch in @watches {
    every span in watch.spans() { has_stay(all, watch.zone, span) }
  }

  prove every stay in all {
    any watch in @watches { watch.zone == stay.zone and watch.spans().has(stay.span) }
  }

  prove every watch in @watches { is_covered(watch.zone, all, @steps) } by {
    stays_cover(watch.zone, watch.spans(), all, @steps)
  }

  prove every watch in @watches { is_sound(watch.zone, watch.spans(), @steps, @merge) }
  prove every watch in @watches {
    every span in watch.spans() { hides_nothing(watch.zone, span, @steps) }
  } by {
    nothing_is_hidden(watch.zone, watch.spans(), @steps, @merge)
  }

  prove every stay in all {
    stay.changes == count_changes(@steps, stay.span.start.whole, stay.span.end.whole)
      and hides_no_program(stay, @steps)
  } by {
    no_program_is_hidden(stay, @steps)
  }

  prove every a in @watches {
    every b in @watches {
      if a.zone == b.zone { a.spans() == b.spans() }
    }
  }

  left
}

fn sort_rows(edit stays: List<Stay>) {
  proved require has_no_ties(stays)
  claim is_permutation(stays, old stays) and is_in_order(stays)

  // The sort needs `is_before` to be a true ordering.
  prove every a in stays {
    every b in stays {
      every c in stays {
        if a.span.end.is_before(c.span.end) {
          a.span.end.is_before(b.span.end) or b.span.end.is_before(c.span.end)
        }
      }
    }
  }

  stays.sort_with((a, b) => a.comes_before(b))
}
