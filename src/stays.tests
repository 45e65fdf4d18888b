import ./arm { Kind }
import ./crossing { Angle }
import ./events { Scanner }
import ./selection
import ./small_logs { Choice, Move, in_ticks, samples_of, small_arm, ticks_per_step }

// Returns each stay, with the index of the sample that made it final, or else the log's size.
fn track(samples: [Sample], merge: Merge) -> List<(Int, Stay)> {
  var tracker = Tracker.new(small_arm, merge, samples[0]), found = List<(Int, Stay)>()
  for index in 1..samples.size {
    for stay in tracker.advance(samples[index]) { found.push((index, stay)) }
  }

  found + tracker.finish().map(stay => (samples.size, stay))
}

// Describes the stays in joint 1's upper warning, given its angle at each time.
fn warnings(path: [(Int, Angle)], merge: Merge = 0) -> List<Text> {
  warnings_in(path.map(((time, angle)) => sample(time, angle, none)), merge)
}

fn sample(time: Int, j1: Angle, program: Text?, j2: Angle = 0) -> Sample {
  Sample { time, angles: [j1, j2, 0, 0, 2, 0], program, line: none }
}

fn warnings_in(samples: [Sample], merge: Merge) -> List<Text> {
  track(samples, merge).filter(found => found.1.zone.kind is :warning).map(((index, stay)) => {
    Span { start, end, time, margin } = stay.span
    "sample {index}: {start} to {end} ({stay.duration()}), {margin} at {time}, {stay.visits} {stay.open.word}"
  })
}

test "visits merge when their exact gap is at most the limit" {
  path: List<(Int, Angle)> = [(0, 4), (10, 1), (20, 4), (30, 1), (31, 1)]
  expect warnings(path, 14) == ["sample 5: 0 to 23+1/3 (24), 0 at 0, 2 start"]
  expect warnings(path, 13) == [
    "sample 2: 0 to 3+1/3 (4), 0 at 0, 1 start",
    "sample 5: 16+2/3 to 23+1/3 (7), 0 at 20, 1 none",
  ]
}

test "a stay is final as soon as a sample shows that no visit can join it" {
  expect warnings([(0, 3), (9, 0), (10, 0), (11, 0)], 10)
    == ["sample 2: 0 to 0 (0), 1 at 0, 1 start"]
  expect warnings([(0, 3), (9, 0), (10, 3), (11, 3)], 10)
    == ["sample 4: 0 to 11 (11), 1 at 0, 2 both"]
}

test "a change of program ends a stay at once, and a visit that starts then is the new program's" {
  samples = [
    sample(0, 4, "weld"),
    sample(10, 2, "weld"),
    sample(20, 3, "park"),
    sample(30, 2, "park"),
    sample(40, 4, "park"),
  ]

  expect warnings_in(samples, 100)
    == ["sample 2: 0 to 5 (5), 0 at 0, 1 start", "sample 5: 20 to 40 (20), 0 at 40, 2 end"]
}

test "a visit that goes on across a change stays whole, and no later one joins it" {
  samples = [
    sample(0, 3, "weld"),
    sample(10, 2, "weld"),
    sample(15, 3, "weld"),
    sample(20, 4, "park"),
    sample(30, 2, "park"),
    sample(40, 4, "park"),
  ]

  // When merging, the first row waits a sample for the touch of the limit at 20, which could grow.
  last = "sample 6: 35 to 40 (5), 0 at 40, 1 end"
  expect warnings_in(samples, 100) == ["sample 5: 0 to 25 (25), 0 at 20, 2 start", last]
  expect warnings_in(samples, 0)
    == ["sample 1: 0 to 0 (0), 1 at 0, 1 start", "sample 4: 15 to 25 (10), 0 at 20, 1 none", last]
}

test "a visit that starts between two runs' samples merges with neither run's" {
  samples = [
    sample(0, 3, "weld"),
    sample(10, 2, "weld"),
    sample(20, 4, "park"),
    sample(30, 2, "park"),
    sample(40, 4, "park"),
  ]

  expect warnings_in(samples, 100) == [
    "sample 2: 0 to 0 (0), 1 at 0, 1 start",
    "sample 4: 15 to 25 (10), 0 at 20, 1 none",
    "sample 5: 35 to 40 (5), 0 at 40, 1 end",
  ]
}

test "a stay whose last moment is the change is ended by it" {
  samples = [sample(0, 4, "a"), sample(10, 3, "b"), sample(20, 2, "b"), sample(30, 3, "b")]
  expect warnings_in(samples, 100)
    == ["sample 2: 0 to 10 (10), 0 at 0, 1 start", "sample 4: 30 to 30 (0), 1 at 30, 1 end"]
}

// Joint 1's stay is final at sample 4, while joint 2's, which ended sooner, could still grow.
test "a stay that went on across a change waits for the rows ahead of it" {
  start: List<Sample> = [
    sample(0, 3, "weld"),
    sample(10, 3, "park"),
    sample(20, 3, "park", j2: 3),
    sample(30, 3, "park"),
    sample(40, 0, "park"),
  ]

  (across, touch) = ("0 to 30 (30), 1 at 0, 1 start", "20 to 20 (0), 1 at 20, 1 none")
  for rest in [[], [sample(120, 0, "park")].list(), [sample(50, 0, "weld")].list()] {
    expect warnings_in(start + rest, 100) == ["sample 5: {touch}", "sample 5: {across}"]
  }

  expect warnings_in(start + [sample(50, 0, "park", j2: 3)], 100)
    == ["sample 5: {across}", "sample 6: 20 to 50 (30), 1 at 20, 2 end"]
}

test "the earliest and latest times overflow nothing" {
  (first, last) = (Int.min_value(), Int.max_value())
  expect warnings([(first, 3), (last, 4)], each(0, 3_600_000_000))
    == ["sample 2: {first} to {last} (18446744073709551615), 0 at {last}, 1 both"]
  expect warnings([(last - 1, 3), (last, 0)], 3_600_000_000)
    == ["sample 2: {last - 1} to {last - 1} (0), 1 at {last - 1}, 1 start"]
}

type SmallMerge = Int where 0 <= it <= 5

// A stay in the model. Its times and its margin are multiplied by `ticks_per_step`.
data Modeled { start: Int, end: Int, time: Int, margin: Int, line: Int, visits: Int, is_low: Bool }

// Lists the ticks of the two samples at each change of program: a run's last and the next's first.
fn changes_in(samples: [Sample]) -> List<(Int, Int)> {
  var changes = List<(Int, Int)>()
  for at in 1..samples.size {
    (last, first) = (samples[at - 1], samples[at])
    if last.program != first.program {
      changes.push((last.time * ticks_per_step, first.time * ticks_per_step))
    }
  }

  changes
}

// Whether a visit that starts at this tick would be part of the stay.
fn can_join(samples: [Sample], stay: Modeled, time: Int, merge: Int) -> Bool {
  time - stay.end <= merge * ticks_per_step
    and not changes_in(samples).any(((last, change)) => stay.start < change and last < time)
}

// A model, which walks the whole path a tick at a time and solves no equation.
fn walk_zone(
  samples: [Sample],
  joint: Int,
  merge: Int,
  width: Int,
  room: fn(Int) -> Int,
) -> List<Modeled> {
  var found = List<Modeled>(), was_in = false
  for line, from in samples {
    to = samples.get(line + 1) else from
    for tick in 0..if line + 1 < samples.size { ticks_per_step } else { 1 } {
      time = from.time * (ticks_per_step - tick) + to.time * tick
      angle = from.angles[joint - 1] * (ticks_per_step - tick) + to.angles[joint - 1] * tick
      margin = room(angle)
      is_in = margin <= width * ticks_per_step
      if is_in {
        if not was_in
            and not (found.last() is some(last) and can_join(samples, last, time, merge)) {
          found.push(Modeled {
            start: time,
            end: time,
            time,
            margin,
            line,
            visits: 0,
            is_low: angle < 0,
          })
        }

        edit stay = found[found.size - 1]
        stay.end = time
        if not was_in { stay.visits += 1 }
        if margin < stay.margin { stay = Modeled { ..stay, time, margin, line } }
      }

      was_in = is_in
    }
  }

  found
}

// Lists every zone's stays in the order of their rows.
fn walk_zones(samples: [Sample], merge: Int) -> List<(Int, Kind, Modeled)> {
  var found = List<(Int, Kind, Modeled)>()
  for joint in 1..=6 {
    for (kind, width) in [(Kind.limit, 0), (:warning, 1)] {
      for sign in [-1, 1] {
        for stay in walk_zone(samples, joint, merge, width, a => 4 * ticks_per_step - sign * a) {
          found.push((joint, kind, stay))
        }
      }
    }
  }

  for stay in walk_zone(samples, 5, merge, 1, a => a.abs()) { found.push((5, :flip, stay)) }
  found.sorted_by(((joint, kind, stay)) => (stay.end, joint, Int(kind), not stay.is_low))
}

// Counts the rows that are due by the last of these samples: those up to the first that could grow.
fn count_due(samples: [Sample], merge: Int) -> Int {
  now = samples[samples.size - 1].time * ticks_per_step
  rows = walk_zones(samples, merge)
  rows.find_where(((_, _, stay)) => stay.end == now or can_join(samples, stay, now + 1, merge))
    else rows.size
}

test "the stays are those that a slow walk along the path finds" (
  first: Move,
  rest: List<Move>,
  merge: SmallMerge,
) {
  may_change = each(false, true)
  samples = samples_of(first, rest, may_change)
  times = samples.map(sample => sample.time * ticks_per_step)
  (found, expected) = (track(samples, merge), walk_zones(samples, merge))
  expect found.size == expected.size
  for at, (joint, kind, modeled) in expected {
    (index, stay) = found[at]
    expect (Int(stay.zone.joint), stay.zone.kind) == (joint, kind)
    expect stay.program == samples[modeled.line].program
    expect modeled == Modeled {
      start: in_ticks(stay.span.start),
      end: in_ticks(stay.span.end),
      time: in_ticks(stay.span.time),
      margin: stay.span.margin * ticks_per_step,
      line: stay.line else -1,
      visits: stay.visits,
      is_low: stay.side is :lower,
    }

    expect stay.duration() == (modeled.end - modeled.start).ceil_div(ticks_per_step)
    expect stay.changes
      == changes_in(samples).count(((_, change)) => modeled.start < change <= modeled.end)
    expect (stay.open is :start | :both) == (modeled.start == times.first())
    expect (stay.open is :end | :both) == (modeled.end == times.last())

    // Under one program, a stay is given at the first sample that's out of the zone, and too late
    // for a visit to join.
    if not may_change {
      expect index
        == times.count(time => time <= modeled.end or time < modeled.end + merge * ticks_per_step)
    }
  }

  for index in 0..samples.size {
    expect found.count(given => given.0 <= index) == count_due(samples[..index + 1], merge)
  }
}

test "without merging, stays begin at the enter events after the first sample" (
  first: Move,
  rest: List<Move>,
) {
  samples = samples_of(first, rest)
  var scanner = Scanner.new(small_arm, samples[0])
  entries = samples[1..]
    .flat_map(sample => scanner.advance(sample))
    .filter(
      event => event.direction is :enter and Instant.at(samples[0].time).is_before(event.time)
    )
    .map(event => {
      "{event.time} {event.threshold.joint} {event.threshold.kind.name} {event.threshold.side.name}"
    })

  starts = track(samples, 0)
    .filter(found => found.1.open is :end | :neither)
    .map(
      ((_, stay)) => "{stay.span.start} {stay.zone.joint} {stay.zone.kind.name} {stay.side.name}"
    )

  expect starts.sorted() == entries.sorted()
}

type SmallRoom = Int where -1 <= it <= 2

// This looks only at the path and at what's picked, and knows no rule about merging.
test "README.md's filter picks the stay of each moment when a program came too close" (
  first: Move,
  rest: List<Move>,
  merge: SmallMerge,
  room: SmallRoom,
  chosen: Choice,
) {
  samples = samples_of(first, rest)
  program = samples[chosen % samples.size].program
  written = if program is some(name) { "\"{name}\"" } else { "null" }
  saved = selection.parse("(program = {written} or changes > 0) and margin < {room}", :stays)
  picked = track(samples, merge).filter(found => selection.picks(saved, :stay(found.1)))
  for zone in zones.of_arm(small_arm) {
    for line, from in samples {
      if from.program != program { continue }
      to = samples.get(line + 1) else from
      for tick in 0..ticks_per_step by 21 {
        time = from.time * (ticks_per_step - tick) + to.time * tick
        angle =
          from.angles[zone.joint - 1] * (ticks_per_step - tick) + to.angles[zone.joint - 1] * tick
        left = match zone.side {
          some(:lower) => 4 * ticks_per_step + angle
          some(:upper) => 4 * ticks_per_step - angle
          none => angle.abs()
        }

        if left <= zone.width * ticks_per_step and left < room * ticks_per_step {
          expect picked.any(((_, stay)) => {
            stay.zone == zone and in_ticks(stay.span.start) <= time <= in_ticks(stay.span.end)
          })
        }
      }
    }
  }
}
