// The engineers' saved filters, which decide what's printed.
import filters { Filter, Name, Operand, Value }
import ./record { Mode, Record, field, is_field, is_never, typo }
import ./time_decimal { max_places }

// `line` is where the filter is in its file, counting from 1.
pub data Saved { line: Int, filter: Filter }

pub data Invalid { line: Int, message: Text }
pub data NotUtf8 {}

// The filter on this line couldn't say whether it matches a record.
pub data Undecided { line: Int, obstacle: Obstacle }
pub type Obstacle = lacks(Name, Mode) | has_no_parts(Name) | mismatch(Operand, Operand)

// Whether any part of a filter tests one of the record's fields for equality with a value that it
// never has. `depth` counts the `any(…)` around the filter, which a name has to step out of.
spec fn has_typo(filter: Filter, depth: Int, mode: Mode) -> Bool {
  match filter {
    :all_of(parts) | :any_of(parts) | :none_of(parts) => any part in parts {
      has_typo(part, depth, mode)
    }
    :exists(_, inner) => has_typo(inner, depth + 1, mode)
    :compare(:field(name), :equal, :value(value)) | :compare(:value(value), :equal, :field(name)) =>
      name.levels_up == depth and is_never(mode, name.text, value)
    :one_of(:field(name), values) => name.levels_up == depth
      and any value in values { is_never(mode, name.text, value) }
    else => false
  }
}

// Reads one filter from each line that isn't blank or a comment.
pub fn parse(file: [u8], mode: Mode) -> List<Saved> {
  claim if succeeds {
    every each in result { not has_typo(each.filter, 0, mode) }
  }

  claim if succeeds { not file.has(0) }

  // Zeros may have replaced whole filters. They can cut a letter in two, so they're sought first.
  if file.find(0) is some(at) {
    line = file[..at].count(byte => byte == '\n') + 1
    fail Invalid { line, message: "this line has a zero byte" }
  }

  contents = file.utf8() else fail NotUtf8 {}
  var saved = List<Saved>()
  for index, text in contents.trim_prefix("\u{feff}").lines() {
    line = index + 1

    // If a file's lines ended in CR alone, a comment at its top would hide all of its filters.
    if text.trim().has('\r') {
      fail Invalid { line, message: "a CR isn't followed by an LF" }
    }

    if text.is_blank() or text.trim().starts_with("#") { continue }
    filter = filters.parse(text) catch e { fail Invalid { line, message: e.public_message() } }
    if filter.paths() is none {
      fail Invalid {
        line,
        message: "the filter is nested too deeply, or has a ^ that leads nowhere",
      }
    }

    if first_typo(filter, 0, mode) is some(message) { fail Invalid { line, message } }
    if has_long_number(filter) {
      fail Invalid { line, message: "a number has more than {max_places} digits after the point" }
    }

    saved.push(Saved { line, filter })
  }

  saved
}

// Returns the message for the first value in a filter that its field never has.
fn first_typo(filter: Filter, depth: Size, mode: Mode) -> Text? {
  claim (result is not none) == has_typo(filter, depth, mode)

  match filter {
    :all_of(parts) | :any_of(parts) | :none_of(parts) =>
      parts.filter_map(part => first_typo(part, depth, mode)).first()
    :exists(_, inner) => first_typo(inner, depth + 1, mode)
    :compare(:field(name), :equal, :value(value)) | :compare(:value(value), :equal, :field(name))
      if name.levels_up == depth => typo(mode, name.text, value)
    :one_of(:field(name), values) if name.levels_up == depth =>
      values.filter_map(value => typo(mode, name.text, value)).first()
    else => none
  }
}

fn has_long_number(filter: Filter) -> Bool {
  match filter {
    :all_of(parts) | :any_of(parts) | :none_of(parts) => parts.any(has_long_number)
    :compare(left, _, right) => [left, right].any(side => side is :value(value) and is_long(value))
    :one_of(_, values) => values.any(is_long)
    :is_null(_) | :exists(_, _) => false
  }
}

fn is_long(value: Value) -> Bool { value is :decimal(number) and number.size().1 > max_places }

// What a filter says of a record, or none if it can't decide. Records have no related rows.
pub fn verdict(filter: Filter, record: Record) -> Bool? {
  filter.evaluate(name => field(record, name), (_, _) => none)
}

// Returns whether some filter matches the record. All of them are asked, so that one filter's match
// never hides another's mistake.
pub fn picks(saved: [Saved], record: Record) -> Bool {
  claim fails == any each in saved { verdict(each.filter, record) is none }
  claim if succeeds {
    result == any each in saved { verdict(each.filter, record) == true }
  }

  // The failure points to a filter that can't decide, and gives a true reason.
  claim if fails Undecided(failure) {
    any each in saved {
      each.line == failure.line and explains(failure.obstacle, each.filter, record)
    }
  }

  var is_picked = false
  for Saved { line, filter } in saved {
    matches = verdict(filter, record)
      else fail Undecided { line, obstacle: obstacle(filter, record) }
    if matches { is_picked = true }
  }

  is_picked
}

spec fn is_lacking(operand: Operand, mode: Mode) -> Bool {
  operand is :field(name) and not is_field(mode, name)
}

// Whether an obstacle is true of a test in the filter that's undecided, as is each group around it.
spec fn explains(obstacle: Obstacle, filter: Filter, record: Record) -> Bool {
  mode = record.mode()
  verdict(filter, record) is none and match filter {
    :all_of(parts) | :any_of(parts) | :none_of(parts) => any part in parts {
      explains(obstacle, part, record)
    }
    :compare(left, _, right) => blames(obstacle, left, right, mode)
    :one_of(operand, values) if not is_lacking(operand, mode) => any value in values {
      blames(obstacle, operand, :value(value), mode)
    }
    :one_of(operand, _) | :is_null(operand) => blames(obstacle, operand, operand, mode)
    :exists(relation, _) => blames(obstacle, :field(relation), :field(relation), mode)
  }
}

// A test that uses a field which the record lacks has to be blamed on such a field.
spec fn blames(obstacle: Obstacle, left: Operand, right: Operand, mode: Mode) -> Bool {
  match obstacle {
    :lacks(name, lacked_by) => lacked_by == mode
      and not is_field(mode, name)
      and (left is :field(a) and a == name or right is :field(b) and b == name)
    :has_no_parts(name) => is_field(mode, name) and left is :field(a) and a == name
    :mismatch(a, b) => identical(a, left)
      and identical(b, right)
      and not is_lacking(left, mode)
      and not is_lacking(right, mode)
  }
}

// Finds what keeps a filter from deciding. It looks only in the parts that are undecided, so it
// never blames a field that the answer doesn't depend on.
fn obstacle(filter: Filter, record: Record) -> Obstacle {
  proved require verdict(filter, record) is none
  claim explains(result, filter, record)

  match filter {
    :all_of(parts) | :any_of(parts) | :none_of(parts) => {
      part = parts.first_where(each => verdict(each, record) is none)
        else panic("an undecided group has an undecided part")
      obstacle(part, record)
    }
    :compare(left, _, right) =>
      lacking(left, record) else lacking(right, record) else :mismatch(left, right)
    :one_of(operand, values) => lacking(operand, record) else {
      value = values.first_where(
        each => verdict(:compare(operand, :equal, :value(each)), record) is none
      ) else panic("an undecided list has a value that can't be compared")
      :mismatch(operand, :value(value))
    }
    :is_null(operand) => lacking(operand, record) else panic("any value is null or isn't")
    :exists(relation, _) => lacking(:field(relation), record) else :has_no_parts(relation)
  }
}

fn lacking(operand: Operand, record: Record) -> Obstacle? {
  if operand is :field(name) and field(record, name) is none {
    :lacks(name, record.mode())
  } else {
    none
  }
}

pub Obstacle is Shown {
  fn text(self) -> Text {
    claim if self is :lacks(name, _) { result.starts_with("it lacks the field \"{name.text}\"") }

    match self {
      :lacks(name, mode) => {
        fields = mode.field_names().join(", ")
        "it lacks the field \"{name.text}\" ({mode.name} have {fields})"
      }
      :has_no_parts(name) => "it lacks any field inside \"{name.text}\", which is a single value"
      :mismatch(left, right) =>
        "{describe(left)} can't be compared in that way with {describe(right)}"
    }
  }
}

fn describe(operand: Operand) -> Text {
  match operand {
    :field(name) => "the field \"{name.text}\""
    :value(:null) => "null"
    :value(:bool(_)) => "true or false"
    :value(:int(_) | :float(_) | :decimal(_)) => "a number"
    :value(:text(_)) => "a text"
    :value(:date(_) | :time(_)) => "a date"
  }
}
