// An event or a stay as filters see it.
import decimal
import filters { Value }
import ./arm { Kind, Side, Threshold, joint_count }
import ./crossing { Direction }
import ./events { Event }
import ./instant { Instant }
import ./stays { Open, Stay }
import ./time_decimal { decimal_text }

pub type Record = event(read Event) | stay(read Stay)

// Which kind of record a run prints.
pub type Mode = events | stays

type EventField = time | joint | kind | side | direction | margin | program | line

type StayField =
  | time
  | joint
  | kind
  | side
  | margin
  | program
  | line
  | start
  | end
  | duration
  | visits
  | open
  | changes

pub fn Record.mode(self) -> Mode {
  match self {
    :event(_) => :events
    :stay(_) => :stays
  }
}

pub fn Mode.field_names(self) -> List<Str> {
  match self {
    :events => EventField.all.map(each => each.name)
    :stays => StayField.all.map(each => each.name)
  }
}

// Names a record in a message.
pub fn Record.description(self) -> Text {
  match self {
    :event(event) =>
      "the {event.threshold.kind.name} event of joint {event.threshold.joint} at time {event.time}"
    :stay(stay) =>
      "the {stay.zone.kind.name} stay of joint {stay.zone.joint} at time {stay.span.time}"
  }
}

// Whether records have a field of this name. It's spelled out, so that it doesn't depend on the
// variants above.
pub spec fn is_field(mode: Mode, name: filters.Name) -> Bool {
  name.levels_up == 0 and match name.text {
    "time" | "joint" | "kind" | "side" | "margin" | "program" | "line" => true
    "direction" => mode is :events
    "start" | "end" | "duration" | "visits" | "open" | "changes" => mode is :stays
    else => false
  }
}

// Whether this is the value that README.md gives for the field.
spec fn is_event_value(event: Event, name: Str, value: Value) -> Bool {
  Threshold { joint, kind, side, margin, .. } = event.threshold
  match (name, value) {
    ("time", _) => is_time_value(event.time, value)
    ("joint", :int(number)) => number == joint
    ("kind", :text("limit")) => kind is :limit
    ("kind", :text("warning")) => kind is :warning
    ("kind", :text("flip")) => kind is :flip
    ("side", :text("lower")) => side is :lower
    ("side", :text("upper")) => side is :upper
    ("direction", :text("enter")) => event.direction is :enter
    ("direction", :text("leave")) => event.direction is :leave
    ("margin", :int(number)) => number == margin
    ("program", :text(program)) => event.program == program
    ("program", :null) => event.program is none
    ("line", :int(line)) => event.line == line
    ("line", :null) => event.line is none
    else => false
  }
}

spec fn is_stay_value(stay: Stay, name: Str, value: Value) -> Bool {
  match (name, value) {
    ("time", _) => is_time_value(stay.span.time, value)
    ("start", _) => is_time_value(stay.span.start, value)
    ("end", _) => is_time_value(stay.span.end, value)
    ("joint", :int(number)) => number == stay.zone.joint
    ("kind", :text("limit")) => stay.zone.kind is :limit
    ("kind", :text("warning")) => stay.zone.kind is :warning
    ("kind", :text("flip")) => stay.zone.kind is :flip
    ("side", :text("lower")) => stay.side is :lower
    ("side", :text("upper")) => stay.side is :upper
    ("margin", :int(number)) => number == stay.span.margin
    ("program", :text(program)) => stay.program == program
    ("program", :null) => stay.program is none
    ("line", :int(line)) => stay.line == line
    ("line", :null) => stay.line is none
    ("duration", :int(number)) => number == stay.duration()
    ("duration", :decimal(_)) => Int.of(stay.duration()) is none
    ("visits", :int(number)) => number == stay.visits
    ("open", :text("start")) => stay.open is :start
    ("open", :text("end")) => stay.open is :end
    ("open", :text("both")) => stay.open is :both
    ("open", :text("none")) => stay.open is :neither
    ("changes", :int(number)) => number == stay.changes
    else => false
  }
}

spec fn is_time_value(time: Instant, value: Value) -> Bool {
  match value {
    :int(whole) => time.scaled() == whole * time.denominator
    :decimal(_) => time.numerator > 0
    else => false
  }
}

// Whether a value is of the right kind for a field that has only a few, but isn't one of them.
pub spec fn is_never(mode: Mode, name: Str, value: Value) -> Bool {
  match (name, value) {
    ("joint", :int(number)) => not (1 <= number <= 6)
    ("joint", :decimal(number)) => number.int() is not some(1..=6)
    ("kind", :text(text)) => text is not "limit" | "warning" | "flip"
    ("side", :text(text)) => text is not "lower" | "upper"
    ("direction", :text(text)) => text is not "enter" | "leave"
    ("open", :text(text)) => mode is :stays and text is not "start" | "end" | "both" | "none"
    else => false
  }
}

// Returns none if the record has no such field.
pub fn field(record: Record, name: filters.Name) -> Value? {
  claim (result is not none) == is_field(record.mode(), name)
  claim if result is some(value) { not is_never(record.mode(), name.text, value) }
  claim match record {
    :event(event) => identical(result, event_field(event, name))
    :stay(stay) => identical(result, stay_field(stay, name))
  }

  match record {
    :event(event) => event_field(event, name)
    :stay(stay) => stay_field(stay, name)
  }
}

fn event_field(event: Event, name: filters.Name) -> Value? {
  claim (result is not none) == is_field(:events, name)
  claim if result is some(value) { is_event_value(event, name.text, value) }
  claim if result is some(:decimal(number)) {
    decimal.Unbounded.read(decimal_text(event.time)) is some(read) and identical(number, read)
  }

  if name.levels_up > 0 { return none }
  match try EventField.from_name(name.text) {
    :time => time_value(event.time)
    :joint => :int(event.threshold.joint)
    :kind => :text(event.threshold.kind.name)
    :side => :text(event.threshold.side.name)
    :direction => :text(event.direction.name)
    :margin => :int(event.threshold.margin)
    :program => program_value(event.program)
    :line => line_value(event.line)
  }
}

fn stay_field(stay: Stay, name: filters.Name) -> Value? {
  claim (result is not none) == is_field(:stays, name)
  claim if result is some(value) { is_stay_value(stay, name.text, value) }
  claim if result is some(:decimal(number)) {
    digits = match name.text {
      "time" => decimal_text(stay.span.time)
      "start" => decimal_text(stay.span.start)
      "end" => decimal_text(stay.span.end)
      else => "{stay.duration()}"
    }

    decimal.Unbounded.read(digits) is some(read) and identical(number, read)
  }

  if name.levels_up > 0 { return none }
  match try StayField.from_name(name.text) {
    :time => time_value(stay.span.time)
    :joint => :int(stay.zone.joint)
    :kind => :text(stay.zone.kind.name)
    :side => :text(stay.side.name)
    :margin => :int(stay.span.margin)
    :program => program_value(stay.program)
    :line => line_value(stay.line)
    :start => time_value(stay.span.start)
    :end => time_value(stay.span.end)
    :duration => if Int.of(stay.duration()) is some(small) {
      :int(small)
    } else {
      decimal_value("{stay.duration()}")
    }
    :visits => :int(stay.visits)
    :open => :text(stay.open.word)
    :changes => :int(stay.changes)
  }
}

// A filter sees a blank program or line as null.
fn program_value(program: Text?) -> Value {
  if program is some(name) { :text(name) } else { :null }
}

fn line_value(line: Int?) -> Value {
  if line is some(number) { :int(number) } else { :null }
}

// Filters have no fractions, so this gives them a decimal that compares as the fraction does.
fn time_value(time: Instant) -> Value {
  if time.numerator == 0 { return :int(time.whole) }
  decimal_value(decimal_text(time))
}

fn decimal_value(digits: Str) -> Value {
  :decimal(decimal.Unbounded.read(digits) else panic("these digits make a number"))
}

// If the field never has this value, returns a message that says what it can have. A value of the
// wrong kind isn't a typo, since it leaves a filter undecided.
pub fn typo(mode: Mode, name: Str, value: Value) -> Text? {
  claim (result is not none) == is_never(mode, name, value)

  match (name, value) {
    ("joint", :int(number)) => joint_typo(number, "{number}")
    ("joint", :decimal(number)) => joint_typo(number.int(), "{number}")
    ("kind", :text(text)) => word_typo(name, text, Kind.all.map(each => each.name))
    ("side", :text(text)) => word_typo(name, text, Side.all.map(each => each.name))
    ("direction", :text(text)) => word_typo(name, text, Direction.all.map(each => each.name))
    ("open", :text(text)) if mode is :stays =>
      word_typo(name, text, Open.all.map(each => each.word))
    else => none
  }
}

fn joint_typo(whole: Int?, shown: Str) -> Text? {
  if whole is some(number) and 1 <= number <= joint_count { return none }
  typo_message("joint", shown, List.filled_by(joint_count, index => "{index + 1}"))
}

fn word_typo(name: Str, text: Str, words: [Str]) -> Text? {
  if words.has(text) { return none }
  typo_message(name, "\"{text}\"", words.map(word => "\"{word}\""))
}

fn typo_message(name: Str, shown: Str, choices: [Text]) -> Text {
  last = choices.size - 1
  "{name} is never {shown}: it can be {choices[..last].join(", ")} or {choices[last]}"
}
