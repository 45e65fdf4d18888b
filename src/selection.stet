// The engineers' saved filters, which decide what's printed.
import filters { Filter, Operand, Value }
import ./events { Event }
import ./record

// `line` is where the filter is in its file, counting from 1.
pub data Saved { line: Int, filter: Filter }

pub data Invalid { line: Int, message: Text }

// The filter on this line couldn't say whether it matches an event.
pub data Undecided { line: Int, obstacle: Obstacle }
pub type Obstacle = lacks(Text) | has_no_parts(Text) | mismatch(Operand, Operand)

// Reads one filter from each line that isn't blank or a comment.
pub fn parse(file: Str) -> List<Saved> {
  var saved = List<Saved>()
  for index, text in file.trim_prefix("\u{feff}").lines() {
    line = index + 1
    if text.is_blank() or text.trim().starts_with("#") { continue }
    filter = filters.parse(text) catch e { fail Invalid { line, message: e.public_message() } }
    if filter.paths() is none {
      fail Invalid {
        line,
        message: "the filter is nested too deeply, or has a ^ that leads nowhere",
      }
    }

    if has_long_number(filter) {
      fail Invalid {
        line,
        message: "a number has more than {record.max_places} digits after the point",
      }
    }

    saved.push(Saved { line, filter })
  }

  saved
}

fn has_long_number(filter: Filter) -> Bool {
  match filter {
    :all_of(parts) | :any_of(parts) | :none_of(parts) => parts.any(has_long_number)
    :compare(left, _, right) => [left, right].any(side => side is :value(value) and is_long(value))
    :one_of(_, values) => values.any(is_long)
    :is_null(_) | :exists(_, _) => false
  }
}

fn is_long(value: Value) -> Bool {
  value is :decimal(number) and number.size().1 > record.max_places
}

// What a filter says of an event, or none if it can't decide. Events have no related rows.
pub fn verdict(filter: Filter, event: Event) -> Bool? {
  filter.evaluate(name => record.field(event, name), (_, _) => none)
}

// Returns whether some filter matches the event. All of them are asked, so that one filter's match
// never hides another's mistake.
pub fn picks(saved: [Saved], event: Event) -> Bool {
  claim fails == any each in saved { verdict(each.filter, event) is none }
  claim if succeeds {
    result == any each in saved { verdict(each.filter, event) == true }
  }

  var is_picked = false
  for Saved { line, filter } in saved {
    matches = verdict(filter, event) else fail Undecided { line, obstacle: obstacle(filter, event) }
    if matches { is_picked = true }
  }

  is_picked
}

// Finds what keeps a filter from deciding. It looks only in the parts that are undecided, so it
// never blames a field that the answer doesn't depend on.
fn obstacle(filter: Filter, event: Event) -> Obstacle {
  match filter {
    :all_of(parts) | :any_of(parts) | :none_of(parts) => {
      part = parts.first_where(each => verdict(each, event) is none)
        else panic("an undecided group has an undecided part")
      obstacle(part, event)
    }
    :compare(left, _, right) =>
      lacking(left, event) else lacking(right, event) else :mismatch(left, right)
    :one_of(operand, values) => lacking(operand, event) else {
      value = values.first_where(
        each => verdict(:compare(operand, :equal, :value(each)), event) is none
      ) else panic("an undecided list has a value that can't be compared")
      :mismatch(operand, :value(value))
    }
    :is_null(operand) => lacking(operand, event) else panic("any value is null or isn't")
    :exists(relation, _) => lacking(:field(relation), event) else :has_no_parts(relation.text)
  }
}

fn lacking(operand: Operand, event: Event) -> Obstacle? {
  if operand is :field(name) and record.field(event, name) is none {
    :lacks(name.text)
  } else {
    none
  }
}

pub Obstacle is Shown {
  fn text(self) -> Text {
    match self {
      :lacks(name) => {
        fields = record.Field.all.map(field => field.name).join(", ")
        "it lacks the field \"{name}\" (events have {fields})"
      }
      :has_no_parts(name) => "it lacks any field inside \"{name}\", which is a single value"
      :mismatch(left, right) =>
        "{describe(left)} can't be compared in that way with {describe(right)}"
    }
  }
}

fn describe(operand: Operand) -> Text {
  match operand {
    :field(name) => "the field \"{name.text}\""
    :value(:null) => "null"
    :value(:bool(_)) => "true or false"
    :value(:int(_) | :float(_) | :decimal(_)) => "a number"
    :value(:text(_)) => "a text"
    :value(:date(_) | :time(_)) => "a date"
  }
}
