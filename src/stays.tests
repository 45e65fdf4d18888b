import ./arm { Kind, Limits }
import ./crossing { Angle }
import ./events { Scanner }

const limits = Limits { min: -4, max: 4, margin: 1 }

const test_arm = Arm {
  j1: limits,
  j2: limits,
  j3: limits,
  j4: limits,
  j5: limits,
  j6: limits,
  flip_band: 1,
}

// Returns each stay, with the index of the sample that made it final, or else the log's size.
fn track(samples: [Sample], merge: Merge) -> List<(Int, Stay)> {
  var tracker = Tracker.new(test_arm, merge, samples[0]), found = List<(Int, Stay)>()
  for index in 1..samples.size {
    for stay in tracker.advance(samples[index]) { found.push((index, stay)) }
  }

  found + tracker.finish().map(stay => (samples.size, stay))
}

// Describes the stays in joint 1's upper warning, given its angle at each time.
fn warnings(path: [(Int, Angle)], merge: Merge = 0) -> List<Text> {
  samples = path.map(((time, angle)) => Sample {
    time,
    angles: [angle, 0, 0, 0, 2, 0],
    program: none,
    line: none,
  })

  track(samples, merge).filter(found => found.1.zone.kind is :warning).map(((index, stay)) => {
    Span { start, end, time, margin } = stay.span
    "sample {index}: {start} to {end} ({stay.duration()}), {margin} at {time}, {stay.visits} {stay.open.word}"
  })
}

test "visits merge when their exact gap is at most the limit" {
  path: List<(Int, Angle)> = [(0, 4), (10, 1), (20, 4), (30, 1), (31, 1)]
  expect warnings(path, 14) == ["sample 5: 0 to 23+1/3 (24), 0 at 0, 2 start"]
  expect warnings(path, 13) == [
    "sample 2: 0 to 3+1/3 (4), 0 at 0, 1 start",
    "sample 5: 16+2/3 to 23+1/3 (7), 0 at 20, 1 none",
  ]
}

test "a stay is final as soon as a sample shows that no visit can join it" {
  expect warnings([(0, 3), (9, 0), (10, 0), (11, 0)], 10)
    == ["sample 2: 0 to 0 (0), 1 at 0, 1 start"]
  expect warnings([(0, 3), (9, 0), (10, 3), (11, 3)], 10)
    == ["sample 4: 0 to 11 (11), 1 at 0, 2 both"]
}

test "the earliest and latest times overflow nothing" {
  (first, last) = (Int.min_value(), Int.max_value())
  expect warnings([(first, 3), (last, 4)], each(0, 3_600_000_000))
    == ["sample 2: {first} to {last} (18446744073709551615), 0 at {last}, 1 both"]
  expect warnings([(last - 1, 3), (last, 0)], 3_600_000_000)
    == ["sample 2: {last - 1} to {last - 1} (0), 1 at {last - 1}, 1 start"]
}

// The angles and gaps are few, so that samples often sit on an edge and stays often end together.
type SmallAngle = Int where -5 <= it <= 5
type Gap = Int where 1 <= it <= 3
type SmallMerge = Int where 0 <= it <= 5
data Move { gap: Gap, angles: [SmallAngle; 6] }

fn samples_of(first: Move, rest: [Move]) -> List<Sample> {
  var samples = List<Sample>(), time = -3
  for index, step in [first].list() + rest.first_items(6) {
    time += step.gap
    [j1, j2, j3, j4, j5, j6] = step.angles
    samples.push(Sample {
      time,
      angles: [j1, j2, j3, j4, j5, j6],
      program: "p{index}",
      line: index,
    })
  }

  samples
}

// Every distance between two small angles divides this, so every crossing falls on a tick.
const ticks_per_step = 2520

fn in_ticks(time: Instant) -> Int {
  time.whole * ticks_per_step + time.numerator * ticks_per_step / time.denominator
}

// A stay in the model. Its times and its margin are multiplied by `ticks_per_step`.
data Modeled { start: Int, end: Int, time: Int, margin: Int, line: Int, visits: Int, is_low: Bool }

// A model, which walks the whole path a tick at a time and solves no equation.
fn walk_zone(
  samples: [Sample],
  joint: Int,
  merge: Int,
  width: Int,
  room: fn(Int) -> Int,
) -> List<Modeled> {
  var found = List<Modeled>(), was_in = false
  for line, from in samples {
    to = samples.get(line + 1) else from
    for tick in 0..if line + 1 < samples.size { ticks_per_step } else { 1 } {
      time = from.time * (ticks_per_step - tick) + to.time * tick
      angle = from.angles[joint - 1] * (ticks_per_step - tick) + to.angles[joint - 1] * tick
      margin = room(angle)
      is_in = margin <= width * ticks_per_step
      if is_in {
        if not was_in
            and not (found.last() is some(last) and time - last.end <= merge * ticks_per_step) {
          found.push(Modeled {
            start: time,
            end: time,
            time,
            margin,
            line,
            visits: 0,
            is_low: angle < 0,
          })
        }

        edit stay = found[found.size - 1]
        stay.end = time
        if not was_in { stay.visits += 1 }
        if margin < stay.margin { stay = Modeled { ..stay, time, margin, line } }
      }

      was_in = is_in
    }
  }

  found
}

// Lists every zone's stays in the order of their rows.
fn walk_zones(samples: [Sample], merge: Int) -> List<(Int, Kind, Modeled)> {
  var found = List<(Int, Kind, Modeled)>()
  for joint in 1..=6 {
    for (kind, width) in [(Kind.limit, 0), (:warning, 1)] {
      for sign in [-1, 1] {
        for stay in walk_zone(samples, joint, merge, width, a => 4 * ticks_per_step - sign * a) {
          found.push((joint, kind, stay))
        }
      }
    }
  }

  for stay in walk_zone(samples, 5, merge, 1, a => a.abs()) { found.push((5, :flip, stay)) }
  found.sorted_by(((joint, kind, stay)) => (stay.end, joint, Int(kind), not stay.is_low))
}

test "the stays are those that a slow walk along the path finds" (
  first: Move,
  rest: List<Move>,
  merge: SmallMerge,
) {
  samples = samples_of(first, rest)
  times = samples.map(sample => sample.time * ticks_per_step)
  (found, expected) = (track(samples, merge), walk_zones(samples, merge))
  expect found.size == expected.size
  for at, (joint, kind, modeled) in expected {
    (index, stay) = found[at]
    expect (Int(stay.zone.joint), stay.zone.kind, stay.program) == (joint, kind, "p{modeled.line}")
    expect modeled == Modeled {
      start: in_ticks(stay.span.start),
      end: in_ticks(stay.span.end),
      time: in_ticks(stay.span.time),
      margin: stay.span.margin * ticks_per_step,
      line: stay.line else -1,
      visits: stay.visits,
      is_low: stay.side is :lower,
    }

    expect stay.duration() == (modeled.end - modeled.start).ceil_div(ticks_per_step)
    expect (stay.open is :start | :both) == (modeled.start == times.first())
    expect (stay.open is :end | :both) == (modeled.end == times.last())

    // A stay is final at the first sample that's out of the zone, and too late for a visit to join.
    expect index
      == times.count(time => time <= modeled.end or time < modeled.end + merge * ticks_per_step)
  }
}

test "without merging, stays begin at the enter events after the first sample" (
  first: Move,
  rest: List<Move>,
) {
  samples = samples_of(first, rest)
  var scanner = Scanner.new(test_arm, samples[0])
  entries = samples[1..]
    .flat_map(sample => scanner.advance(sample))
    .filter(
      event => event.direction is :enter and Instant.at(samples[0].time).is_before(event.time)
    )
    .map(event => {
      "{event.time} {event.threshold.joint} {event.threshold.kind.name} {event.threshold.side.name}"
    })

  starts = track(samples, 0)
    .filter(found => found.1.open is :end | :neither)
    .map(
      ((_, stay)) => "{stay.span.start} {stay.zone.joint} {stay.zone.kind.name} {stay.side.name}"
    )

  expect starts.sorted() == entries.sorted()
}
