import big { Integer }
import ./arm { Threshold }
import ./crossing { Boundary }
import ./events { Event }
import ./instant { Instant }
import ./pose { Pose }
import ./stays { Stay }
import ./zones { Span, Zone }

fn event_at(time: Instant) -> Event {
  boundary = Boundary { angle: 100, keep_out: :above }
  Event {
    threshold: Threshold { joint: 4, kind: :limit, side: :upper, margin: 0, boundary },
    direction: :enter,
    time,
    program: "weld_door",
    line: 12,
    pose: Pose.of([0, 0, 0, 100, 0, 0]),
  }
}

const usual = event_at(Instant.between(0, 1000, 1, 3))

fn outcome(file: Str, event: Event = usual) -> Text { outcome_for(file, :event(event)) }

fn outcome_for(file: Str, record: Record) -> Text {
  saved = parse(file, record.mode()) catch Invalid(e) {
    return "line {e.line} is invalid: {e.message}"
  }

  is_picked = picks(saved, record) catch e {
    return if e.obstacle is :lacks(name, _) {
      "line {e.line} lacks {name.text}"
    } else {
      "{e.obstacle}"
    }
  }

  if is_picked { "picked" } else { "passed over" }
}

test "the spec's filter" {
  filter = `kind = "limit" and joint in (4, 6) and program starts_with "weld"`
  expect outcome(filter) == "picked"
  expect outcome(filter, Event { ..usual, program: "paint" }) == "passed over"
  expect outcome(filter.replace("4", "5")) == "passed over"
}

test "every field can be tested" {
  expect outcome(`side = "upper" and direction = "enter" and margin = 0 and line = 12`) == "picked"
  jogged = Event { ..usual, program: none, line: none }
  expect outcome("program = null and line = null", jogged) == "picked"
  expect outcome(`program starts_with "weld" or line < 100`, jogged) == "passed over"
}

test "one matching filter is enough, and no filters pick nothing" {
  expect outcome("\u{feff}# Wrists\r\n\r\njoint = 5\r\n  # Others\r\njoint = 4\r\n") == "picked"
  expect outcome("# Nothing yet\n") == "passed over"
}

test "times are compared exactly" {
  threes = "3".repeat(29)
  expect outcome("time > 333.{threes}3 and time < 333.{threes}4") == "picked"
  expect outcome("time in (333, 333.{threes}3)") == "passed over"
  expect outcome("time = -4.75", event_at(Instant.between(-5, -4, 1, 4))) == "picked"
  expect outcome(
    "time < -0.{threes}3 and time > -0.{threes}4",
    event_at(Instant.between(-1, 0, 2, 3)),
  ) == "picked"
  expect outcome(
    "time > 9007199254740993",
    event_at(Instant.between(9007199254740993, 9007199254740994, 1, 7)),
  ) == "picked"
}

test "a time compares with a whole number as its fraction does" (time: Instant, offset: i8) {
  number = i128(time.whole) + offset
  event = event_at(time)
  expect (outcome("time < {number}", event) == "picked") == (offset > 0)
  expect (outcome("time = {number}", event) == "picked") == (offset == 0 and time.numerator == 0)
}

type Places = Int where 0 <= it <= 30

// Compares a time in every way with the numbers around it that have this many digits after the
// point. The right answers come from multiplying out both fractions.
fn expect_exact_comparisons(time: Instant, places: Places) {
  denominator = Integer.from_int(time.denominator)
  scaled =
    denominator.mul_int(time.whole).add_int(time.numerator).mul(Integer.from_int(10).pow(places))
  below = (scaled.div_rem_floor(denominator) else panic("a denominator isn't 0")).quotient
  event = event_at(time)
  for offset in -1..=1 {
    units = below.add_int(offset)
    order = scaled.compare(units.mul(denominator))
    digits = "{units.abs()}".pad_start(places + 1, '0')
    (sign, point) = (if units.negative { "-" } else { "" }, digits.size - places)
    number = "{sign}{digits[..point]}.{digits[point..]}".trim_suffix(".")
    cases: List<(Text, Bool)> = [
      ("time < {number}", order < 0),
      ("time <= {number}", order <= 0),
      ("time = {number}", order == 0),
      ("time != {number}", order != 0),
      ("time >= {number}", order >= 0),
      ("time > {number}", order > 0),
      ("time in ({number})", order == 0),
      ("{units}e-{places} < time", order > 0),
    ]

    for (filter, holds) in cases {
      expect (filter, outcome(filter, event))
        == (filter, if holds { "picked" } else { "passed over" })
    }
  }
}

test "a time compares with a decimal number as its fraction does" (time: Instant, places: Places) {
  expect_exact_comparisons(time, places)
  expect_exact_comparisons(time, 30)
}

// A fraction over 2 to the n has exactly n digits after the point, which drawn times seldom do.
test "so does a time whose digits end at the last that a filter can have, or near it" {
  whole = each(Int.min_value(), -1, 0, 1_800_000_000_000_000, Int.max_value())
  denominator = each(2, 1 << 29, 1 << 30, 1 << 31, 1 << 42)
  for numerator in [0, 1, denominator - 1] {
    for places in [0, 1, 29, 30] {
      expect_exact_comparisons(Instant { whole, numerator, denominator }, places)
    }
  }
}

test "a filter that can't decide names the field that it lacks" {
  expect outcome(
    each("speed > 3", "3 < speed", "not speed", "speed in (1)", "speed = null", "speed.max = 1")
  ) == "line 1 lacks speed"
  expect outcome("(torque > 1 or joint = 4) and speed > 3") == "line 1 lacks speed"
}

test "a field that the event has is never called lacking" {
  expect outcome(each("joint.max = 1", "joint.any()", "joint.any(^line = 12)"))
    == `it lacks any field inside "joint", which is a single value`
}

test "another filter's match doesn't hide one that can't decide" {
  expect outcome("true\n\nspeed > 3") == "line 3 lacks speed"
}

test "a missing field doesn't matter if the rest of the filter decides" {
  expect outcome("speed > 3 or joint = 4") == "picked"
  expect outcome("speed > 3 and joint = 5") == "passed over"
}

test "a comparison between different kinds of value can't decide" {
  expect outcome(each(`joint = "4"`, `joint in (1, "4")`))
    == `the field "joint" can't be compared in that way with a text`
  expect outcome("time > 2027-01-07")
    == `the field "time" can't be compared in that way with a date`
}

test "a filter that can't be read is refused" {
  expect outcome("true\njoint = ") == "line 2 is invalid: expected a name or a value at byte 8"
  expect outcome("^joint = 4")
    == "line 1 is invalid: the filter is nested too deeply, or has a ^ that leads nowhere"
  expect outcome(
    each(
      "not time > 1e-31",
      "time in (1, 1e-31)",
      "1e-31 < time",
      "true or joint = 4 and time > 1.{"0".repeat(30)}1",
    )
  ) == "line 1 is invalid: a number has more than 30 digits after the point"
}

test "a file whose lines end in CR alone is refused, and not taken for one long comment" {
  expect outcome("# Wrists\rjoint = 4\r") == "line 1 is invalid: a CR isn't followed by an LF"
}

// Each of these is a place where `obstacle` relies on how the library evaluates a filter.
test "whatever keeps a filter from deciding is found" {
  operands = [
    "joint",
    "time",
    "program",
    "line",
    "speed",
    "1",
    "1.5",
    `"x"`,
    "true",
    "null",
    "2027-01-07",
  ]
  (left, right) = (each(operands), each(operands))
  filter = each(
    "{left} = {right}",
    "{left} <= {right}",
    "{left} like {right}",
    "{left} not in (2, {right})",
  )
  answer = outcome(filter, Event { ..usual, line: none })
  if not answer.contains("invalid") {
    expect (answer == "line 1 lacks speed") == filter.contains("speed")
  }
}

// Tests of the `usual` event, and what comes of each as a whole filter.
table Probe | filter: Str       | answer: Str {
  matching  | "joint in (4, 6)" | "picked"
  differing | `kind = "flip"`   | "passed over"
  speed     | "speed > 3"       | "line 1 lacks speed"
  torque    | "torque.max = 1"  | "line 1 lacks torque"
  mismatch  | "side < 1"        | `the field "side" can't be compared in that way with a number`
}

type Formula = probe(Probe) | negated(Formula) | both(Formula, Formula) | either(Formula, Formula)

fn written(formula: Formula) -> Text {
  match formula {
    :probe(probe) => probe.filter
    :negated(inner) => "not ({written(inner)})"
    :both(left, right) => "({written(left)}) and ({written(right)})"
    :either(left, right) => "({written(left)}) or ({written(right)})"
  }
}

// A model of `outcome`, in three-valued logic.
fn modeled(formula: Formula) -> Text {
  match formula {
    :probe(probe) => probe.answer
    :negated(inner) => match modeled(inner) {
      "picked" => "passed over"
      "passed over" => "picked"
      else => modeled(inner)
    }
    :both(left, right) => joined(modeled(left), modeled(right), "passed over", "picked")
    :either(left, right) => joined(modeled(left), modeled(right), "picked", "passed over")
  }
}

fn joined(left: Str, right: Str, deciding: Str, neutral: Str) -> Text {
  if right == deciding or left == neutral { right } else { left }
}

// The claims only cover the calls that return, so this also shows that `obstacle` doesn't panic.
test "a filter decides if it can, and otherwise gives the first reason" (formula: Formula) {
  expect outcome(written(formula)) == modeled(formula)
}

// The library gives up on a filter that's too deep, which would leave no field to blame.
test "every filter that's shallow enough to be read can be evaluated" {
  var filter = copy each(Probe.matching, :speed).filter, depth = 0
  expected = outcome(filter)
  while not outcome(filter).contains("invalid") {
    expect outcome(filter) == expected
    filter = if depth % 2 == 0 { "true and ({filter})" } else { "false or ({filter})" }
    depth += 1
  }

  expect depth > 20
}

// A field and a value to compare it with. `typo` is how the message shows a value that's refused.
table Pair      | field: Str  | value: Str  | typo: Str? {
  first_joint   | "joint"     | "1"         | none
  last_joint    | "joint"     | "6"         | none
  whole_decimal | "joint"     | "4.0"       | none
  exponent      | "joint"     | "60e-1"     | none
  zero          | "joint"     | "0"         | "0"
  seven         | "joint"     | "7"         | "7"
  negative      | "joint"     | "-4"        | "-4"
  fraction      | "joint"     | "4.5"       | "4.5"
  decimal_seven | "joint"     | "7.0"       | "7"
  huge          | "joint"     | "1e400"     | "1e400"
  joint_text    | "joint"     | `"7"`       | none
  limit         | "kind"      | `"limit"`   | none
  warning       | "kind"      | `"warning"` | none
  flip          | "kind"      | "'flip'"    | none
  capital       | "kind"      | `"Limit"`   | `"Limit"`
  spaced        | "kind"      | `"limit "`  | `"limit "`
  blank         | "kind"      | `""`        | `""`
  kind_number   | "kind"      | "7"         | none
  lower         | "side"      | `"lower"`   | none
  upper         | "side"      | `"upper"`   | none
  side_kind     | "side"      | `"limit"`   | `"limit"`
  enter         | "direction" | `"enter"`   | none
  leave         | "direction" | `"leave"`   | none
  exit          | "direction" | "'exit'"    | `"exit"`
  time          | "time"      | "-4.5"      | none
  margin        | "margin"    | "-7"        | none
  program       | "program"   | `"limt"`    | none
  line          | "line"      | "4.5"       | none
  unknown       | "Kind"      | `"limt"`    | none
}

// The ways to write a test of field F with value V, and whether it's of the event's F for equality.
table Form          | pattern: Str               | is_equality: Bool {
  equal             | "F = V"                    | true
  unequal           | "F != V"                   | true
  equal_reversed    | "V = F"                    | true
  unequal_reversed  | "V != F"                   | true
  listed            | "F in (V, true)"           | true
  unlisted          | "F not in (true, V)"       | true
  stepped_out       | "a.any(^F = V)"            | true
  stepped_out_twice | "a.any(b.any(^^F in (V)))" | true
  related           | "a.F = V"                  | false
  related_outside   | "a.any(b.any(^F = V))"     | false
  inside            | "F.max = V"                | false
  less              | "F < V"                    | false
  at_least          | "V >= F"                   | false
  containing        | "F contains V"             | false
  starting          | "F starts_with V"          | false
  unlike            | "F not like V"             | false
  null              | "F != null"                | false
}

// What's written before and after a test, often so that its answer doesn't matter.
table Place   | before: Str           | after: Str {
  alone       | ""                    | ""
  negated     | "not ("               | ")"
  after_true  | "true or "            | ""
  after_false | "false and "          | ""
  nested      | "(speed > 3 or not (" | ")) and false"
}

// Expects a file to be refused for the first typo in it, and to be read if it has none.
fn expect_first_typo(lines: [List<(Pair, Form, Place)>]) {
  var file = "", expected: Text? = none
  for index, tests in lines {
    for at, (pair, form, place) in tests {
      written = form.pattern.replace("V", pair.value).replace("F", pair.field)
      file.add("{if at > 0 { " or " } else { "" }}{place.before}{written}{place.after}")
      if expected is none and form.is_equality and pair.typo is some(typo) {
        expected = "line {index + 1} is invalid: {pair.field} is never {typo}: it can be "
      }
    }

    file.add("\n")
  }

  answer = outcome(file)
  if expected is some(start) {
    expect answer.starts_with(start)
  } else {
    expect not answer.contains("invalid")
  }
}

test "a test for equality is refused just if its field never has the value" {
  for pair in Pair.all {
    for form in Form.all {
      for place in Place.all { expect_first_typo([[(pair, form, place)]]) }
    }
  }
}

test "a file is refused for its first typo" (lines: List<List<(Pair, Form, Place)>>) {
  expect_first_typo(lines)
}

test "a list is refused for its first typo, even after a value that matches or can't be compared" {
  expect outcome(each("joint in (4, 9, 8)", `joint in ("x", 9, 8)`))
    == "line 1 is invalid: joint is never 9: it can be 1, 2, 3, 4, 5 or 6"
}

test "a joint's number with too many places is refused as a typo" {
  expect outcome("joint = 1e-400").starts_with("line 1 is invalid: joint is never 1e-400: ")
}

const usual_stay = Stay {
  zone: Zone { joint: 4, kind: :warning, side: :upper, origin: 100, width: 20 },
  side: :upper,
  span: Span {
    start: Instant.between(0, 1000, 1, 3),
    end: Instant.between(2000, 2001, 3, 4),
    time: Instant.between(1000, 1001, 1, 2),
    margin: -7,
  },
  visits: 3,
  changes: 2,
  open: :neither,
  program: "weld_door",
  line: 12,
  pose: Pose.of([0, 0, 0, 107, 0, 0]),
}

fn stay_outcome(file: Str, stay: Stay = usual_stay) -> Text { outcome_for(file, :stay(stay)) }

test "every field of a stay can be tested, and its times are compared exactly" {
  filter = each(
    `joint = 4 and kind = "warning" and side = "upper" and margin = -7`,
    `program = "weld_door" and line = 12`,
    `duration = 1668 and visits = 3 and open = "none" and changes = 2`,
    "time = 1000.5 and end = 2000.75",
    "start > 333.{"3".repeat(30)} and start < 333.{"3".repeat(29)}4",
  )
  expect stay_outcome(filter) == "picked" and stay_outcome("not ({filter})") == "passed over"
}

test "a duration that's too long for an Int is compared exactly" {
  (start, end) = (Instant.at(Int.min_value()), Instant.at(Int.max_value()))
  longest = Stay { ..usual_stay, span: Span { ..usual_stay.span, start, end } }
  expect stay_outcome("duration = 18446744073709551615 and duration > 0", longest) == "picked"
  expect stay_outcome("duration = 18446744073709551614", longest) == "passed over"
}

test "stays and events lack each other's own fields" {
  expect stay_outcome(`direction = "enter"`) == "line 1 lacks direction"
  expect stay_outcome(`direction = "enter" or joint = 4`) == "picked"
  name = each("start", "end", "duration", "visits", "open", "changes")
  expect outcome("{name} = \"no\"") == "line 1 lacks {name}"
}

test "a stay's filters are refused for the same typos as an event's, and for those in open" {
  for pair in Pair.all {
    filter = "{pair.field} = {pair.value}"
    expect stay_outcome(filter).contains("invalid") == (pair.typo is not none)
  }

  expect stay_outcome(`open in ("start", "end", "both", "none")`) == "picked"
  expect stay_outcome(each(`open = "neither"`, `true or open not in ("end", "neither")`))
    == `line 1 is invalid: open is never "neither": it can be "start", "end", "both" or "none"`
}
