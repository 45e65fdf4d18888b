// An event as filters see it.
import decimal
import filters { Value }
import ./arm { Threshold }
import ./events { Event }
import ./instant { Instant }

pub type Field = time | joint | kind | side | direction | margin | program | line

// A time compares exactly with any number that has at most this many digits after the point.
pub const max_places = 30

// Whether events have a field of this name. It's spelled out, so that it doesn't depend on `Field`.
pub spec fn is_field(name: filters.Name) -> Bool {
  name.levels_up == 0
    and name.text is "time" | "joint" | "kind" | "side" | "direction" | "margin" | "program"
      | "line"
}

// Whether this is the value that README.md gives for the field.
spec fn is_value_of(event: Event, name: Str, value: Value) -> Bool {
  Threshold { joint, kind, side, margin, .. } = event.threshold
  match (name, value) {
    ("time", :int(time)) => event.time.scaled() == time * event.time.denominator
    ("time", :decimal(_)) => event.time.numerator > 0
    ("joint", :int(number)) => number == joint
    ("kind", :text("limit")) => kind is :limit
    ("kind", :text("warning")) => kind is :warning
    ("kind", :text("flip")) => kind is :flip
    ("side", :text("lower")) => side is :lower
    ("side", :text("upper")) => side is :upper
    ("direction", :text("enter")) => event.direction is :enter
    ("direction", :text("leave")) => event.direction is :leave
    ("margin", :int(number)) => number == margin
    ("program", :text(program)) => event.program == program
    ("program", :null) => event.program is none
    ("line", :int(line)) => event.line == line
    ("line", :null) => event.line is none
    else => false
  }
}

// Returns none if events have no such field.
pub fn field(event: Event, name: filters.Name) -> Value? {
  claim (result is not none) == is_field(name)
  claim if result is some(value) { is_value_of(event, name.text, value) }

  if name.levels_up > 0 { return none }
  match try Field.from_name(name.text) {
    :time => time_value(event.time)
    :joint => :int(event.threshold.joint)
    :kind => :text(event.threshold.kind.name)
    :side => :text(event.threshold.side.name)
    :direction => :text(event.direction.name)
    :margin => :int(event.threshold.margin)
    :program => if event.program is some(program) { :text(program) } else { :null }
    :line => if event.line is some(line) { :int(line) } else { :null }
  }
}

// Filters have no fractions, so this gives them a decimal that compares as the fraction does. If
// digits had to be cut off, one more is added, so that the decimal equals no filter's number.
fn time_value(time: Instant) -> Value {
  if time.numerator == 0 { return :int(time.whole) }

  // -5 + 1/4 is written as -4.75.
  var (digits, remainder) = if time.whole < 0 {
    ("-{-(time.whole + 1)}.", time.denominator - time.numerator)
  } else {
    ("{time.whole}.", time.numerator)
  }

  for _ in 0..max_places {
    digits.add_int(remainder * 10 / time.denominator)
    remainder = remainder * 10 % time.denominator
  }

  if remainder != 0 { digits.push('1') }
  :decimal(decimal.Unbounded.read(digits) else panic("these digits make a number"))
}
