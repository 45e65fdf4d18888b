// Exact moments, which needn't fall on a whole microsecond.

// Large enough for the distance between any two angles.
pub type Denominator = Int where 1 <= it <= 1 << 42

// The moment `whole + numerator / denominator`, in microseconds. The fraction may not be in its
// lowest terms, so compare instants by `is_before` and not by `==`.
pub data Instant { whole: Int, numerator: Int, denominator: Denominator }
  where 0 <= numerator < denominator

// The moment as one fraction, which is this number over its denominator.
pub spec fn Instant.scaled(self) -> Int { @whole * @denominator + @numerator }

pub spec fn Instant.is_at(self, time: Int) -> Bool { @whole == time and @numerator == 0 }

// The first whole microsecond that's no earlier than this moment.
pub spec fn Instant.ceiling(self) -> Int { @whole + Int(@numerator > 0) }

// Any moment at all, as `top / bottom` microseconds. Unlike an Instant's, its numbers have no
// limit.
pub spec data Fraction { top: Int, bottom: Int } where bottom > 0

pub spec fn Instant.exact(self) -> Fraction { Fraction { top: @scaled(), bottom: @denominator } }

pub spec fn Fraction.is_at_most(self, other: Fraction) -> Bool {
  @top * other.bottom <= other.top * @bottom
}

pub proof fn in_order(a: Fraction, b: Fraction, c: Fraction) {
  claim if a.is_at_most(b) and b.is_at_most(c) { a.is_at_most(c) }
}

// Whether `later` is more than `gap` microseconds after this moment.
pub spec fn Instant.is_apart(self, later: Instant, gap: Int) -> Bool {
  (@scaled() + gap * @denominator) * later.denominator < later.scaled() * @denominator
}

pub fn Instant.at(time: Int) -> Instant { Instant { whole: time, numerator: 0, denominator: 1 } }

// Returns the moment that's `part / total` of the way between `from` and `to`.
pub fn Instant.between(from: Int, to: Int, part: Int, total: Denominator) -> Instant {
  require from <= to, 0 <= part <= total
  claim result.denominator == total
  claim result.scaled() == from * total + (to - from) * part

  elapsed = (i128(to) - from) * part
  Instant {
    whole: Int(from + elapsed / total),
    numerator: Int(elapsed % total),
    denominator: total,
  }
}

pub fn Instant.is_before(self, other: Instant) -> Bool {
  claim result == (@scaled() * other.denominator < other.scaled() * @denominator)

  if @whole != other.whole { return @whole < other.whole }
  i128(@numerator) * other.denominator < i128(other.numerator) * @denominator
}

// Returns the microseconds from this moment to `other`, rounded up. Two times can be further apart
// than an Int holds.
pub fn Instant.until(self, other: Instant) -> i128 {
  claim @is_apart(other, result - 1) and not @is_apart(other, result)

  has_extra = i128(@numerator) * other.denominator < i128(other.numerator) * @denominator
  i128(other.whole) - @whole + Int(has_extra)
}

// Returns roughly how far this is between `from` and `to`, from 0 to 1. It subtracts before it
// rounds, since a float can't hold a fraction of a microsecond in a time that's counted from 1970.
pub fn Instant.share_of(self, from: Int, to: Int) -> F64 {
  require from < to

  (F64(i128(@whole) - from) + F64(@numerator) / F64(@denominator)) / F64(i128(to) - from)
}

// Writes "1500", or a sum in lowest terms such as "1333+1/3".
pub Instant is Shown {
  fn text(self) -> Text {
    if @numerator == 0 { return "{@whole}" }
    common = @numerator.gcd(@denominator)
    "{@whole}+{@numerator / common}/{@denominator / common}"
  }
}
