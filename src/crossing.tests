// Lists the crossings of an upper limit of 100, by angles that are sampled every 1,000 µs.
fn crossings(
  angles: [Angle],
  boundary: Boundary = Boundary { angle: 100, keep_out: :above },
) -> Text {
  var watch = BoundaryWatch.new(boundary, Point { time: 0, angle: angles[0] }), found = List<Text>()
  for index in 1..angles.size {
    if watch.advance(Point { time: 1000 * index, angle: angles[index] }) is some(crossing) {
      found.push("{crossing.direction.name} {crossing.time}")
    }
  }

  found.join(", ")
}

test "a crossing's time is an exact fraction" {
  expect crossings([0, 300, 0]) == "enter 333+1/3, leave 1666+2/3"
  expect crossings([0, -300, 0], Boundary { angle: -100, keep_out: :below })
    == "enter 333+1/3, leave 1666+2/3"
}

test "a joint that stays on one side crosses nothing" {
  expect crossings([0, 99, -500]) == ""
  expect crossings([101, 500, 101]) == ""
}

test "samples on the limit make one crossing each way" {
  expect crossings([0, 100, 200, 100, 0]) == "enter 1000, leave 3000"
  expect crossings([0, 100, 100, 200, 100, 100, 0]) == "enter 1000, leave 5000"
}

test "touching the limit is one event" {
  expect crossings([0, 100, 0]) == "enter 1000"
  expect crossings([0, 100, 100, 0]) == "enter 1000"
  expect crossings([0, 100, 0, 100]) == "enter 1000, enter 3000"
}

test "a joint that only comes back as far as the limit hasn't left" {
  expect crossings([200, 100, 200]) == ""
}

test "a log may begin on the limit" {
  expect crossings([100, 200]) == "enter 0"
  expect crossings([100, 100, 200]) == "enter 0"
  expect crossings([100, 0]) == ""
}
