import ./arm { Limits }

const limits = Limits { min: -100, max: 200, margin: 20 }

const test_arm = Arm {
  j1: limits,
  j2: Limits { ..limits, margin: 0 },
  j3: limits,
  j4: limits,
  j5: limits,
  j6: limits,
  flip_band: 10,
}

// Describes the wrist's visit to a zone, between samples at 0 and 1,000 µs.
fn visit(kind: Kind, side: Side, from: Angle, to: Angle) -> Text {
  zone = Zone.of(test_arm, 5, kind, side)
  span =
    zone.visit(Point { time: 0, angle: from }, Point { time: 1000, angle: to }) else return "none"
  "{span.start} to {span.end}, {span.margin} at {span.time}"
}

test visit {
  :limit, :upper, 0, 199      => "none"
  :limit, :upper, 0, 200      => "1000 to 1000, 0 at 1000"
  :limit, :upper, 200, 0      => "0 to 0, 0 at 0"
  :limit, :upper, 0, 300      => "666+2/3 to 1000, -100 at 1000"
  :limit, :lower, -300, 0     => "0 to 666+2/3, -200 at 0"
  :limit, :lower, -101, -101  => "0 to 1000, -1 at 0"
  :warning, :upper, 0, 300    => "600 to 1000, -100 at 1000"
  :warning, :lower, -90, -70  => "0 to 500, 10 at 0"
  :warning, :lower, -90, 1000 => "0 to 9+19/109, 10 at 0"
  :flip, :lower, 11, 50       => "none"
  :flip, :lower, -50, -10     => "1000 to 1000, 10 at 1000"
  :flip, :lower, 20, -80      => "100 to 300, 0 at 200"
  :flip, :lower, -5, 10       => "0 to 1000, 0 at 333+1/3"
  :flip, :lower, 0, 0         => "0 to 1000, 0 at 0"
}

test "a single sample in a zone is a visit" {
  (only, at) = (Point { time: 7, angle: 190 }, Instant.at(7))
  expect Zone.of(test_arm, 1, :warning, :upper).visit(only, only)
    == Span { start: at, end: at, time: at, margin: 10 }
  expect Zone.of(test_arm, 1, :limit, :upper).visit(only, only) is none
}

fn zones_of(joint: Joint) -> Text {
  of_arm(test_arm)
    .filter(zone => zone.joint == joint)
    .map(zone => "{zone.side?.name else "whole"} {zone.kind.name}")
    .join(", ")
}

test "the flip band is one zone, and a margin of 0 means no warning zones" {
  expect zones_of(5) == "lower limit, upper limit, lower warning, upper warning, whole flip"
  expect zones_of(2) == "lower limit, upper limit"
}
