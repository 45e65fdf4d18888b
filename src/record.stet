// An event as filters see it.
import decimal
import filters { Value }
import ./events { Event }
import ./instant { Instant }

pub type Field = time | joint | kind | side | direction | margin | program | line

// A time compares exactly with any number that has at most this many digits after the point.
pub const max_places = 30

// Returns none if events have no such field.
pub fn field(event: Event, name: filters.Name) -> Value? {
  if name.levels_up > 0 { return none }
  match try Field.from_name(name.text) {
    :time => time_value(event.time)
    :joint => :int(event.threshold.joint)
    :kind => :text(event.threshold.kind.name)
    :side => :text(event.threshold.side.name)
    :direction => :text(event.direction.name)
    :margin => :int(event.threshold.margin)
    :program => if event.program is some(program) { :text(program) } else { :null }
    :line => if event.line is some(line) { :int(line) } else { :null }
  }
}

// Filters have no fractions, so this gives them a decimal that compares as the fraction does. If
// digits had to be cut off, one more is added, so that the decimal equals no filter's number.
fn time_value(time: Instant) -> Value {
  if time.numerator == 0 { return :int(time.whole) }

  // -5 + 1/4 is written as -4.75.
  var (digits, remainder) = if time.whole < 0 {
    ("-{-(time.whole + 1)}.", time.denominator - time.numerator)
  } else {
    ("{time.whole}.", time.numerator)
  }

  for _ in 0..max_places {
    digits.add_int(remainder * 10 / time.denominator)
    remainder = remainder * 10 % time.denominator
  }

  if remainder != 0 { digits.push('1') }
  :decimal(decimal.Unbounded.read(digits) else panic("these digits make a number"))
}
