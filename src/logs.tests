const header = "time,j1,j2,j3,j4,j5,j6,program,line\n"

fn read_all(log: Str) -> List<Sample> {
  var reader = Reader.new()
  samples = log.lines().filter_map(line => reader.add_line("{line}\n"))
  reader.finish()
  samples
}

fn damage(log: Str) -> Text {
  _ = read_all(log) catch e { return "{e.line}: {e.message}" }
  "none"
}

test "columns are found by name, and others are ignored" {
  expect read_all(
    "line,program,torque,j6,j5,j4,j3,j2,j1,time\n\n7,\"weld, left\",x,6,5,4,3,2,-1,50\n"
  ) == [Sample { time: 50, angles: [-1, 2, 3, 4, 5, 6], program: "weld, left", line: 7 }]
}

test "a sample needn't have a program" {
  expect read_all(header + "0,1,2,3,4,5,6,,\n")
    == [Sample { time: 0, angles: [1, 2, 3, 4, 5, 6], program: none, line: none }]
}

test "a log needs a whole header and a sample" {
  expect damage(header) == "1: the log has no samples"
  expect damage("\n{header}\n\n") == "4: the log has no samples"
  expect damage("") == "1: there's no header row"
  expect damage("time,j1,j2,j3,j4,j6,program,line\n") == "1: the header has no column named j5"
  expect damage("0,1,2,3,4,5,6,a,7\n") == "1: the header has no column named time"
}

test "times have to increase" {
  expect damage(header + "5,0,0,0,0,0,0,a,1\n5,0,0,0,0,0,0,a,1\n")
    == "3: time 5 isn't later than the previous sample's, 5"
  expect damage(header + "5,0,0,0,0,0,0,a,1\n\n4,0,0,0,0,0,0,a,1\n")
    == "4: time 4 isn't later than the previous sample's, 5"
}

test "a damaged row is refused" {
  expect damage(header + "0,1.5,0,0,0,0,0,a,1\n") == "2: j1: must be a whole number"
  expect damage(header + "0,0,,0,0,0,0,a,1\n") == "2: j2: is empty, but must be a whole number"
  expect damage(header + "0,0,0,1000000000001,0,0,0,a,1\n")
    == "2: j3: must be -1000000000000 to 1000000000000"
  expect damage(header + "0,0,0,0,0\n")
    == "2: a row has a different number of cells than the header"
  expect damage(header + "0,0,0,0,0,0,0,\"a,1\n1,0,0,0,0,0,0,a,1\n") == "2: a quote isn't closed"
}

// Describes the fault in a line that follows the header and a sample at time 5.
fn first_fault(line: Str) -> Text {
  var reader = Reader.new()
  _ = reader.add_line(header)
  _ = reader.add_line("5,0,0,0,0,0,0,a,1\n")
  _ = reader.add_line(line) catch e { return "{e.line}: {e.message}" }
  "none"
}

// Each line mends the fault that the one above it was refused for, and keeps the rest.
test first_fault {
  "5,x,0,0,0,0,0\0\r\",a,\"1" => "3: this line has a zero byte"
  "5,x,0,0,0,0,0\r\",a,\"1"   => "3: a CR isn't followed by an LF"
  "5,x,0,0,0,0,0\",a,\"1"     => "3: a quote isn't closed, and {cut_short}"
  "5,x,0,0,0,0,0\",a,1"       => "3: an unquoted cell contains a quote"
  "5,x,0,0,0,0,0,a,1"         => "3: {cut_short}"
  "5,x,0,0,0,0,0,a,1\n"       => "3: j1: must be a whole number"
  "5,0,0,0,0,0,0,a,1\n"       => "3: time 5 isn't later than the previous sample's, 5"
  "6,0,0,0,0,0,0,a,1\n"       => "none"
}

// What a logger might write in a cell, and why a line with that cell is refused.
table Cell        | written: Str    | problem: Str? {
  plain           | "torch"         | none
  quoted          | `"torch, left"` | none
  doubled         | `"5/8"""`       | none
  empty           | `""`            | none
  opening         | `"check torch`  | "a quote isn't closed"
  opening_doubled | `"5/8""`        | "a quote isn't closed"
  lone            | `"`             | "a quote isn't closed"
  closing         | `5/8"`          | "an unquoted cell contains a quote"
}

// The first cell names the notes' column, and each of the others is a row's note, or a blank line.
test "each line is a sample of its own, up to the first that's refused" (
  name: Cell,
  notes: List<Cell?>,
) {
  ending = each("\n", "\r\n")
  var reader = Reader.new()
  for index, note in [some(name)] + notes {
    cell = note else {
      expect reader.add_line(ending) is none
      continue
    }

    start = if index == 0 { header.trim() } else { "{index},0,0,0,0,0,0,weld,1" }
    sample = reader.add_line("{start},{cell.written}{ending}") catch e {
      expect e.line == index + 1 and e.message == cell.problem
      return
    }

    expect cell.problem is none
    expect sample?.time == if index == 0 { none } else { index }
  }

  if notes.any(note => note is not none) {
    reader.finish()
  } else {
    expect reader.finish() fails Damage { line: notes.size + 1, message: "the log has no samples" }
  }
}
