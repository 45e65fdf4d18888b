import ./arm { Limits }
import ./crossing { Angle }
import ./small_logs { Move, in_ticks, samples_of, small_arm, ticks_per_step }

const limits = Limits { min: -100, max: 100, margin: 20 }

const test_arm = Arm {
  j1: limits,
  j2: limits,
  j3: limits,
  j4: limits,
  j5: limits,
  j6: limits,
  flip_band: 10,
}

fn scan(arm: Arm, samples: [Sample]) -> List<Event> {
  var scanner = Scanner.new(arm, samples[0])
  samples[1..].flat_map(sample => scanner.advance(sample))
}

// Scans poses that are 1,000 µs apart, each of which has its own program line.
fn scan_poses(poses: [[Angle; 6]]) -> List<Event> {
  var samples = List<Sample>()
  for index, angles in poses {
    samples.push(Sample { time: 1000 * index, angles, program: "p{index}", line: index })
  }

  scan(test_arm, samples)
}

fn describe(event: Event) -> Text {
  Threshold { joint, kind, side, .. } = event.threshold
  "{event.time} j{joint} {event.direction.name} {side.name} {kind.name}"
}

fn wrist_events(angles: [Angle]) -> List<Text> {
  scan_poses(angles.map(angle => [0, 0, 0, 0, angle, 0])).map(describe)
}

test "one step can cross every threshold of a joint" {
  expect wrist_events([-200, 200]) == [
    "250 j5 leave lower limit",
    "300 j5 leave lower warning",
    "475 j5 enter lower flip",
    "700 j5 enter upper warning",
    "750 j5 enter upper limit",
  ]
}

test "only entering the flip band is an event" {
  expect wrist_events([20, 0, -20, 0]) == ["500 j5 enter upper flip", "2500 j5 enter lower flip"]
  expect wrist_events([20, 10, 0, 10, 0, -10, 0]) == ["1000 j5 enter upper flip"]
  expect wrist_events([10, -20]) == ["0 j5 enter upper flip"]
  expect wrist_events([0, 5, 50]).is_empty()
}

test "events are in order of time, and then of joint" {
  expect scan_poses([[0, 0, 0, 0, 50, 0], [90, 0, -90, 0, 50, 96]]).map(describe) == [
    "833+1/3 j6 enter upper warning",
    "888+8/9 j1 enter upper warning",
    "888+8/9 j3 enter lower warning",
  ]
}

test "an event belongs to the program line that was running" {
  events = scan_poses([[0, 0, 0, 0, 50, 0], [100, 0, 0, 0, 50, 0]])
  expect events.map(event => "{event.time} {event.program else "?"} {event.line else -1}")
    == ["800 p0 0", "1000 p1 1"]
}

test "an event has the whole arm's pose at that moment" {
  epoch = 1_800_000_000_000_000
  from = Sample { time: epoch, angles: [0, 10, -30, 0, 50, 7], program: none, line: none }
  to = Sample { ..from, time: epoch + 1, angles: [90, 20, 60, -1, 50, 7] }
  expect scan(test_arm, [from, to]).map(event => event.pose.rounded()) == [[80, 19, 50, -1, 50, 7]]
}

test "a pose has the event's own joint right on its threshold" (from: Sample, to: Sample) {
  if from.time >= to.time { return }
  for event in scan(test_arm, [from, to]) {
    expect event.pose.rounded()[event.threshold.joint - 1] == event.threshold.boundary.angle
  }
}

// A model, which walks the path a tick at a time and solves no equation. A joint enters a zone at
// the first tick that it's in it or on its edge. It leaves at the last one, if it was ever truly
// inside. `depth` says how far inside an angle is, with both multiplied by `ticks_per_step`.
fn walk_zone(samples: [Sample], joint: Int, depth: fn(Int) -> Int) -> List<(Int, Text)> {
  var found = List<(Int, Text)>(), previous_time = 0
  var is_in = depth(samples[0].angles[joint - 1] * ticks_per_step) > 0, was_inside = is_in
  for index in 1..samples.size {
    (from, to) = (samples[index - 1], samples[index])
    speed = to.angles[joint - 1] - from.angles[joint - 1]
    for tick in 0..=ticks_per_step {
      time = from.time * (ticks_per_step - tick) + to.time * tick
      angle = from.angles[joint - 1] * ticks_per_step + speed * tick
      now = depth(angle)

      // A joint that starts on the edge and moves straight away hasn't entered.
      is_departing = index == 1 and tick == 0 and depth(angle + speed) < 0
      if now >= 0 and not is_in and not is_departing {
        found.push((time, "enter"))
        is_in = true
      }

      if now > 0 { was_inside = true }
      if now < 0 {
        if was_inside { found.push((previous_time, "leave")) }
        (is_in, was_inside) = (false, false)
      }

      previous_time = time
    }
  }

  found
}

test "the events are those that a slow walk along the path finds" (first: Move, rest: List<Move>) {
  samples = samples_of(first, rest)
  var expected = List<(Int, Int, Text)>()
  for joint in 1..=6 {
    for (kind, edge) in [("limit", 4), ("warning", 3)] {
      for (side, sign) in [("lower", -1), ("upper", 1)] {
        for (at, direction) in walk_zone(samples, joint, a => sign * a - edge * ticks_per_step) {
          expected.push((at, joint, "{direction} {side} {kind}"))
        }
      }
    }
  }

  for (at, direction) in walk_zone(samples, 5, a => ticks_per_step - a.abs()) {
    if direction == "enter" { expected.push((at, 5, "flip")) }
  }

  found = scan(small_arm, samples).map(event => {
    Threshold { joint, kind, side, .. } = event.threshold
    what = if kind is :flip { "flip" } else { "{event.direction.name} {side.name} {kind.name}" }
    (in_ticks(event.time), Int(joint), what)
  })

  expect found.map(event => event.0).is_sorted()
  expect found.sorted() == expected.sorted()
}
