// An event or a stay as filters see it.
import decimal
import filters { Value }
import ./arm { Kind, Side, Threshold, joint_count }
import ./crossing { Direction }
import ./events { Event }
import ./instant { Denominator, Instant }
import ./stays { Open, Stay }

pub type Record = event(read Event) | stay(read Stay)

// Which kind of record a run prints.
pub type Mode = events | stays

type EventField = time | joint | kind | side | direction | margin | program | line

type StayField =
  | time
  | joint
  | kind
  | side
  | margin
  | program
  | line
  | start
  | end
  | duration
  | visits
  | open
  | changes

pub fn Record.mode(self) -> Mode {
  match self {
    :event(_) => :events
    :stay(_) => :stays
  }
}

pub fn Mode.field_names(self) -> List<Str> {
  match self {
    :events => EventField.all.map(each => each.name)
    :stays => StayField.all.map(each => each.name)
  }
}

// Names a record in a message.
pub fn Record.description(self) -> Text {
  match self {
    :event(event) =>
      "the {event.threshold.kind.name} event of joint {event.threshold.joint} at time {event.time}"
    :stay(stay) =>
      "the {stay.zone.kind.name} stay of joint {stay.zone.joint} at time {stay.span.time}"
  }
}

// A time compares exactly with any number that has at most this many digits after the point.
pub const max_places = 30

// Whether records have a field of this name. It's spelled out, so that it doesn't depend on the
// variants above.
pub spec fn is_field(mode: Mode, name: filters.Name) -> Bool {
  name.levels_up == 0 and match name.text {
    "time" | "joint" | "kind" | "side" | "margin" | "program" | "line" => true
    "direction" => mode is :events
    "start" | "end" | "duration" | "visits" | "open" | "changes" => mode is :stays
    else => false
  }
}

// Whether this is the value that README.md gives for the field.
spec fn is_event_value(event: Event, name: Str, value: Value) -> Bool {
  Threshold { joint, kind, side, margin, .. } = event.threshold
  match (name, value) {
    ("time", _) => is_time_value(event.time, value)
    ("joint", :int(number)) => number == joint
    ("kind", :text("limit")) => kind is :limit
    ("kind", :text("warning")) => kind is :warning
    ("kind", :text("flip")) => kind is :flip
    ("side", :text("lower")) => side is :lower
    ("side", :text("upper")) => side is :upper
    ("direction", :text("enter")) => event.direction is :enter
    ("direction", :text("leave")) => event.direction is :leave
    ("margin", :int(number)) => number == margin
    ("program", :text(program)) => event.program == program
    ("program", :null) => event.program is none
    ("line", :int(line)) => event.line == line
    ("line", :null) => event.line is none
    else => false
  }
}

spec fn is_stay_value(stay: Stay, name: Str, value: Value) -> Bool {
  match (name, value) {
    ("time", _) => is_time_value(stay.span.time, value)
    ("start", _) => is_time_value(stay.span.start, value)
    ("end", _) => is_time_value(stay.span.end, value)
    ("joint", :int(number)) => number == stay.zone.joint
    ("kind", :text("limit")) => stay.zone.kind is :limit
    ("kind", :text("warning")) => stay.zone.kind is :warning
    ("kind", :text("flip")) => stay.zone.kind is :flip
    ("side", :text("lower")) => stay.side is :lower
    ("side", :text("upper")) => stay.side is :upper
    ("margin", :int(number)) => number == stay.span.margin
    ("program", :text(program)) => stay.program == program
    ("program", :null) => stay.program is none
    ("line", :int(line)) => stay.line == line
    ("line", :null) => stay.line is none
    ("duration", :int(number)) => number == stay.duration()
    ("duration", :decimal(_)) => Int.of(stay.duration()) is none
    ("visits", :int(number)) => number == stay.visits
    ("open", :text("start")) => stay.open is :start
    ("open", :text("end")) => stay.open is :end
    ("open", :text("both")) => stay.open is :both
    ("open", :text("none")) => stay.open is :neither
    ("changes", :int(number)) => number == stay.changes
    else => false
  }
}

spec fn is_time_value(time: Instant, value: Value) -> Bool {
  match value {
    :int(whole) => time.scaled() == whole * time.denominator
    :decimal(_) => time.numerator > 0
    else => false
  }
}

// Whether a value is of the right kind for a field that has only a few, but isn't one of them.
pub spec fn is_never(mode: Mode, name: Str, value: Value) -> Bool {
  match (name, value) {
    ("joint", :int(number)) => not (1 <= number <= 6)
    ("joint", :decimal(number)) => number.int() is not some(1..=6)
    ("kind", :text(text)) => text is not "limit" | "warning" | "flip"
    ("side", :text(text)) => text is not "lower" | "upper"
    ("direction", :text(text)) => text is not "enter" | "leave"
    ("open", :text(text)) => mode is :stays and text is not "start" | "end" | "both" | "none"
    else => false
  }
}

// Returns none if the record has no such field.
pub fn field(record: Record, name: filters.Name) -> Value? {
  claim (result is not none) == is_field(record.mode(), name)
  claim if result is some(value) { not is_never(record.mode(), name.text, value) }
  claim match record {
    :event(event) => identical(result, event_field(event, name))
    :stay(stay) => identical(result, stay_field(stay, name))
  }

  match record {
    :event(event) => event_field(event, name)
    :stay(stay) => stay_field(stay, name)
  }
}

fn event_field(event: Event, name: filters.Name) -> Value? {
  claim (result is not none) == is_field(:events, name)
  claim if result is some(value) { is_event_value(event, name.text, value) }
  claim if result is some(:decimal(number)) {
    decimal.Unbounded.read(decimal_text(event.time)) is some(read) and identical(number, read)
  }

  if name.levels_up > 0 { return none }
  match try EventField.from_name(name.text) {
    :time => time_value(event.time)
    :joint => :int(event.threshold.joint)
    :kind => :text(event.threshold.kind.name)
    :side => :text(event.threshold.side.name)
    :direction => :text(event.direction.name)
    :margin => :int(event.threshold.margin)
    :program => if event.program is some(program) { :text(program) } else { :null }
    :line => if event.line is some(line) { :int(line) } else { :null }
  }
}

fn stay_field(stay: Stay, name: filters.Name) -> Value? {
  claim (result is not none) == is_field(:stays, name)
  claim if result is some(value) { is_stay_value(stay, name.text, value) }
  claim if result is some(:decimal(number)) {
    digits = match name.text {
      "time" => decimal_text(stay.span.time)
      "start" => decimal_text(stay.span.start)
      "end" => decimal_text(stay.span.end)
      else => "{stay.duration()}"
    }

    decimal.Unbounded.read(digits) is some(read) and identical(number, read)
  }

  if name.levels_up > 0 { return none }
  match try StayField.from_name(name.text) {
    :time => time_value(stay.span.time)
    :joint => :int(stay.zone.joint)
    :kind => :text(stay.zone.kind.name)
    :side => :text(stay.side.name)
    :margin => :int(stay.span.margin)
    :program => if stay.program is some(program) { :text(program) } else { :null }
    :line => if stay.line is some(line) { :int(line) } else { :null }
    :start => time_value(stay.span.start)
    :end => time_value(stay.span.end)
    :duration => if Int.of(stay.duration()) is some(small) {
      :int(small)
    } else {
      decimal_value("{stay.duration()}")
    }
    :visits => :int(stay.visits)
    :open => :text(stay.open.word)
    :changes => :int(stay.changes)
  }
}

// If the field never has this value, returns a message that says what it can have. A value of the
// wrong kind isn't a typo, since it leaves a filter undecided.
pub fn typo(mode: Mode, name: Str, value: Value) -> Text? {
  claim (result is not none) == is_never(mode, name, value)

  match (name, value) {
    ("joint", :int(number)) => joint_typo(number, "{number}")
    ("joint", :decimal(number)) => joint_typo(number.int(), "{number}")
    ("kind", :text(text)) => word_typo(name, text, Kind.all.map(each => each.name))
    ("side", :text(text)) => word_typo(name, text, Side.all.map(each => each.name))
    ("direction", :text(text)) => word_typo(name, text, Direction.all.map(each => each.name))
    ("open", :text(text)) if mode is :stays =>
      word_typo(name, text, Open.all.map(each => each.word))
    else => none
  }
}

fn joint_typo(whole: Int?, shown: Str) -> Text? {
  if whole is some(number) and 1 <= number <= joint_count { return none }
  typo_message("joint", shown, List.filled_by(joint_count, index => "{index + 1}"))
}

fn word_typo(name: Str, text: Str, words: [Str]) -> Text? {
  if words.has(text) { return none }
  typo_message(name, "\"{text}\"", words.map(word => "\"{word}\""))
}

fn typo_message(name: Str, shown: Str, choices: [Text]) -> Text {
  last = choices.size - 1
  "{name} is never {shown}: it can be {choices[..last].join(", ")} or {choices[last]}"
}

// Filters have no fractions, so this gives them a decimal that compares as the fraction does.
fn time_value(time: Instant) -> Value {
  if time.numerator == 0 { return :int(time.whole) }
  decimal_value(decimal_text(time))
}

fn decimal_value(digits: Str) -> Value {
  :decimal(decimal.Unbounded.read(digits) else panic("these digits make a number"))
}

// A number of any size with up to 30 digits after the point, as a count of 10^-30.
spec data FilterNumber { units: Int }

// The value of a decimal that has 31 digits after the point, as a count of 10^-31.
spec fn units_in(text: [u8]) -> Int? {
  (start, point) = (Int(text.first() == '-'), text.size - 32)
  if point <= start or text[point] != '.' { return none }
  (whole, places) = (text[start..point], text[point + 1..])
  if not (are_digits(whole) and are_digits(places)) { return none }
  size = value_of_digits(whole, 10) * 10.power(31) + value_of_digits(places, 10)
  if start == 1 { -size } else { size }
}

spec fn are_digits(text: [u8]) -> Bool {
  every byte in text { '0' <= byte <= '9' }
}

fn decimal_text(time: Instant) -> Text {
  require time.numerator > 0

  // The text is below, at or above any number in a filter just as the exact time is.
  claim units_in(result) is some(units) and every number: FilterNumber {
    (units - 10 * number.units).sign()
      == (time.scaled() * 10.power(30) - number.units * time.denominator).sign()
  }

  // -5 + 1/4 is written as -4.75.
  (sign, whole, numerator) = if time.whole < 0 {
    ("-", -(time.whole + 1), time.denominator - time.numerator)
  } else {
    ("", time.whole, time.numerator)
  }

  places = places_of(numerator, time.denominator)
  text = "{sign}{whole}.{places}"
  proof reads_back(text, time.whole < 0, whole, places)
  spec size = whole * 10.power(31) + value_of_digits(places, 10)
  prove every number: FilterNumber {
    ((if time.whole < 0 { -size } else { size }) - 10 * number.units).sign()
      == (time.scaled() * 10.power(30) - number.units * time.denominator).sign()
  } by {
    compares_alike(
      whole,
      numerator,
      time.denominator,
      value_of_digits(places, 10),
      if time.whole < 0 { -number.units } else { number.units },
    )
  }

  text
}

// A fraction's first 30 places as a number, and then a 1 if any were cut off, or else a 0.
spec fn marked_places(numerator: Int, denominator: Denominator) -> Int {
  shifted = numerator * 10.power(30)
  10 * (shifted / denominator) + Int(shifted % denominator != 0)
}

// Returns a fraction's digits after the point. The last is one place beyond any filter's number,
// and says whether digits were cut off, so that such a fraction equals none of those numbers.
fn places_of(numerator: Int, denominator: Denominator) -> Text {
  require 0 <= numerator < denominator
  claim result.size == 31 and are_digits(result)
  claim value_of_digits(result, 10) == marked_places(numerator, denominator)

  var digits = "", remainder = numerator
  for done in 0..max_places {
    invariant digits.size == done and are_digits(digits) and 0 <= remainder < denominator
    invariant value_of_digits(digits, 10) * denominator + remainder == numerator * 10.power(done)

    digits.push('0' + u8(remainder * 10 / denominator))
    remainder = remainder * 10 % denominator
  }

  digits.push(if remainder == 0 { '0' } else { '1' })
  digits
}

// A text that's put together as `decimal_text` does it has the value of its parts.
proof fn reads_back(text: [u8], is_negative: Bool, whole: Int, places: [u8]) {
  require whole >= 0, places.size == 31, are_digits(places)
  require text
    == (if is_negative { "-" } else { "" }).bytes + signed_decimal(whole) + ['.'] + places
  claim units_in(text)
    == (if is_negative { -1 } else { 1 }) * (whole * 10.power(31) + value_of_digits(places, 10))
}

// Marking the digits that were cut off keeps a positive time on the same side of any number.
proof fn compares_alike(
  whole: Int,
  numerator: Int,
  denominator: Denominator,
  places: Int,
  units: Int,
) {
  require numerator >= 0, places == marked_places(numerator, denominator)
  claim (whole * 10.power(31) + places - 10 * units).sign()
    == ((whole * denominator + numerator) * 10.power(30) - units * denominator).sign()
}
