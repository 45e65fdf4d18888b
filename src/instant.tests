test "an instant is written as whole microseconds plus a fraction in lowest terms" {
  expect "{Instant.between(1000, 2000, 1, 2)}" == "1500"
  expect "{Instant.between(1000, 2000, 2, 6)}" == "1333+1/3"
  expect "{Instant.between(-1, 0, 1, 4)}" == "-1+1/4"
}

test "the longest gap between two samples loses nothing" {
  (first, last) = (Int.min_value(), Int.max_value())
  expect "{Instant.between(first, last, 1, 2)}" == "-1+1/2"
  expect "{Instant.between(first, last, 1 << 42, 1 << 42)}" == "{last}"
}

test "instants within one microsecond are told apart" {
  epoch = 1_800_000_000_000_000
  third = Instant.between(epoch, epoch + 1, 1, 3)
  expect third.is_before(Instant.between(epoch, epoch + 1, 333_334, 1_000_000))
  expect not third.is_before(Instant.between(epoch, epoch + 1, 2, 6))
  expect not third.is_before(Instant.at(epoch))
}

test "the time from one instant to another is rounded up" {
  (third, half) = (Instant.between(0, 1, 1, 3), Instant.between(10, 11, 1, 2))
  expect third.until(half) == 11 and half.until(third) == -10
  expect third.until(Instant.between(10, 11, 2, 6)) == 10
  expect Instant.at(Int.min_value()).until(Instant.at(Int.max_value())) == (i128(1) << 64) - 1
}
