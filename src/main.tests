// These tests run the real main on a simulated machine.
import server/scenarios { CommandResult, run_command, start_command, write_file }

const arm_file = """
  \{
    "j1": \{"min": -170000, "max": 170000, "margin": 5000},
    "j2": \{"min": -170000, "max": 170000, "margin": 5000},
    "j3": \{"min": -170000, "max": 170000, "margin": 5000},
    "j4": \{"min": -170000, "max": 170000, "margin": 5000},
    "j5": \{"min": -170000, "max": 170000, "margin": 5000},
    "j6": \{"min": -170000, "max": 170000, "margin": 5000},
    "flip_band": 3000
  }
  """

const columns = "time,j1,j2,j3,j4,j5,j6,program,line\n"

const weld_log = columns
  + "0,0,0,0,160000,10000,0,weld_door,10\n"
  + "4000,3000,0,0,175000,10000,0,weld_door,11\n"
  + "8000,3000,0,0,175000,-10000,0,park,1\n"

const header = "log,time,joint,kind,side,direction,margin,program,line,j1,j2,j3,j4,j5,j6\n"

const warning_row =
  "a.csv,1333+1/3,4,warning,upper,enter,5000,weld_door,10,1000,0,0,165000,10000,0\n"

const limit_row = "a.csv,2666+2/3,4,limit,upper,enter,0,weld_door,10,2000,0,0,170000,10000,0\n"
const flip_row = "a.csv,5400,5,flip,upper,enter,3000,weld_door,11,3000,0,0,175000,3000,0\n"

// Runs a test's commands on a machine that starts with these files.
fn with_tool(scene: fn()) {
  files = [("arm.json", arm_file), ("all", "true"), ("a.csv", weld_log[..])]
  scenarios.run(main, autostart: false, files: files.map(x => (x.0, x.1.bytes)), scene)
}

fn run_filters(filters: Str, logs: Str = "a.csv", input: [u8] = []) -> CommandResult {
  write_file("saved", filters)
  run_command("--arm arm.json --filters saved {logs}", input: input)
}

fn refusal(message: Str, stdout: Str = "") -> CommandResult {
  CommandResult { exit_code: 2, stdout, stderr: "limit-events: {message}\n" }
}

test "only the events that some filter picks are printed, and each just once" with scenarios {
  with_tool(() => {
    expect run_filters(`kind = "limit" and joint in (4, 6) and program starts_with "weld"`)
      == CommandResult { stdout: header + limit_row }
    expect run_filters("joint = 5\ntrue\njoint = 4")
      == CommandResult { stdout: header + warning_row + limit_row + flip_row }
    expect run_filters("joint = 1") == CommandResult { stdout: header }
  })
}

// Between them, these events have every kind, side and direction. The last three are jogged by
// hand.
const varied_log = columns
  + "0,-171000,0,0,0,10000,0,weld,7\n"
  + "1000,-161000,0,0,0,10000,0,,\n"
  + "2000,-161000,0,0,0,0,175000,park,0\n"

const varied_rows: List<Text> = [
  "a.csv,100,1,limit,lower,leave,0,weld,7,-170000,0,0,0,10000,0\n",
  "a.csv,600,1,warning,lower,leave,5000,weld,7,-165000,0,0,0,10000,0\n",
  "a.csv,1700,5,flip,upper,enter,3000,,,-161000,0,0,0,3000,122500\n",
  "a.csv,1942+6/7,6,warning,upper,enter,5000,,,-161000,0,0,0,571,165000\n",
  "a.csv,1971+3/7,6,limit,upper,enter,0,,,-161000,0,0,0,286,170000\n",
]

test "a filter sees each field as its row shows it" with scenarios {
  cases: List<(Text, List<Int>)> = [
    ("time > 1942.85", [3, 4]),
    ("joint = 5", [2]),
    (`kind = "limit"`, [0, 4]),
    (`kind = "warning"`, [1, 3]),
    (`kind = "flip"`, [2]),
    (`side = "lower"`, [0, 1]),
    (`side = "upper"`, [2, 3, 4]),
    (`direction = "leave"`, [0, 1]),
    (`direction = "enter"`, [2, 3, 4]),
    ("margin = 0", [0, 4]),
    ("margin = 3000", [2]),
    ("margin = 5000", [1, 3]),
    (`program = "weld" and line = 7`, [0, 1]),
    ("program = null and line = null", [2, 3, 4]),
    (`program = "" or line = 0`, []),
  ]

  with_tool(() => {
    write_file("a.csv", varied_log)
    for (filter, picked) in cases {
      expect run_filters(filter)
        == CommandResult { stdout: header + picked.map(index => varied_rows[index]).join("") }
    }
  })
}

test "a line of 0 is printed as 0, and not as a blank" with scenarios {
  with_tool(() => {
    write_file("a.csv", weld_log.replace("weld_door,11", "weld_door,0"))
    expect run_filters("line = 0")
      == CommandResult { stdout: header + flip_row.replace("weld_door,11", "weld_door,0") }
  })
}

test "a filter that can't decide stops the run at that event" with scenarios {
  with_tool(() => {
    expect run_filters("true\njoint = 5 and speed > 3", "a.csv a.csv") == CommandResult {
      exit_code: 1,
      stdout: header + warning_row + limit_row,
      stderr: "limit-events: saved:2: this filter can't decide the flip event of joint 5 at time 5400 "
        + "in a.csv: it lacks the field \"speed\" (events have time, joint, kind, side, direction, "
        + "margin, program, line)\n",
    }
  })
}

test "each log is scanned by itself, and - is standard input" with scenarios {
  with_tool(() => {
    expect run_filters("joint = 5", "a.csv -", weld_log)
      == CommandResult { stdout: header + flip_row + flip_row.replace("a.csv", "-") }
  })
}

test "a joint that rests on a limit enters once, and leaves only if it has been past"
    with scenarios {
  angles = [169000, 170000, 170000, 169000, 171000, 170000, 170000, 169000]
  var log = copy columns
  for index, angle in angles { log.add("{1000 * index},{angle},0,0,0,9000,0,,\n") }
  with_tool(() => {
    expect run_filters("true", "-", log) == CommandResult {
      stdout: header
        + "-,1000,1,limit,upper,enter,0,,,170000,0,0,0,9000,0\n"
        + "-,3500,1,limit,upper,enter,0,,,170000,0,0,0,9000,0\n"
        + "-,6000,1,limit,upper,leave,0,,,170000,0,0,0,9000,0\n",
    }
  })
}

test "a spreadsheet's log is read, and a program's name is safe to show" with scenarios {
  with_tool(() => {
    log = weld_log.replace("weld_door", "\"a,\u{1b}b\"").replace("\n", "\r\n")
    write_file("a.csv", "\u{feff}{log}")
    expect run_filters("joint = 5")
      == CommandResult { stdout: header + flip_row.replace("weld_door", "\"a,\u{fffd}b\"") }
  })
}

test "a log's name is safe to show" with scenarios {
  with_tool(() => {
    write_file("a\u{1b},b.csv", weld_log)
    expect run_filters("joint = 5", "a\u{1b},b.csv")
      == CommandResult { stdout: header + flip_row.replace("a.csv", "\"a\u{fffd},b.csv\"") }
  })
}

test "bad input stops the run, and the message says where it is" with scenarios {
  with_tool(() => {
    expect run_filters("true", "b.csv") == refusal("b.csv: no such file or folder", header)
    expect run_filters("true", "-") == refusal("-:1: there's no header row", header)
    expect run_filters("\njoint =") == refusal("saved:2: expected a name or a value at byte 7")

    write_file("a.csv", weld_log + "9000,0,x,0,0,0,0,park,2\n")
    expect run_filters("joint = 5")
      == refusal("a.csv:5: j2: must be a whole number", header + flip_row)

    write_file("arm.json", arm_file.replace("3000", "0"))
    expect run_filters("true") == refusal(`arm.json: "flip_band": must be at least 1`)
  })
}

test "a file that's missing or cut short stops the run, even with good logs after it"
    with scenarios {
  with_tool(() => {
    expect run_command("-a gone -f all a.csv") == refusal("gone: no such file or folder")
    expect run_command("-a arm.json -f gone a.csv") == refusal("gone: no such file or folder")

    write_file("cut.csv", columns + "0,0,0,0,0,0,0,\"weld")
    expect run_filters("joint = 5", "a.csv cut.csv a.csv") == refusal(
      "cut.csv:2: a quote isn't closed, and this line has no line ending, so the log may have been "
        + "cut short",
      header + flip_row,
    )

    write_file("cut.csv", columns + "0,0,0,0,0,0,0,\"weld\n")
    expect run_filters("joint = 5", "a.csv cut.csv a.csv")
      == refusal("cut.csv:2: a quote isn't closed", header + flip_row)
  })
}

// The whole row would end in 171000, with joint 4 still past its limit.
test "a log that ends in the middle of an angle is refused" with scenarios {
  with_tool(() => {
    write_file(
      "a.csv",
      "program,line,time,j1,j2,j3,j5,j6,j4\n"
        + "weld,1,0,0,0,0,9000,0,172000\n"
        + "weld,2,1000,0,0,0,9000,0,17",
    )
    expect run_filters("true") == refusal(
      "a.csv:3: this line has no line ending, so the log may have been cut short",
      header,
    )
  })
}

// The last event is right at the last sample, so it shows every cell of that row but the note.
const cut_log: List<Text> = [
  "time,j1,j2,j3,j4,j5,j6,program,line,note",
  "1,11,22,33,172000,9000,66,weld,10,ok",
  "1000,12,23,34,171000,8000,67,weld,11,ok",
  "20000,13,24,35,165000,3000,68,park,12,ok",
]

test "a log that's cut anywhere gives only the whole log's events, and is refused if it's mid-line"
    with scenarios {
  // Each column takes a turn at being the last.
  (first, ending) = (each(0..10), each("\n", "\r\n"))
  var log = ""
  for line in cut_log {
    cells = line.split(',').list()
    log.add((cells[first..] + cells[..first]).join(",") + ending)
  }

  with_tool(() => {
    whole = run_filters("true", "-", log)
    expect whole.exit_code == 0 and whole.stdout.lines().size == 3
    for size in 0..log.size {
      outcome = run_command("-a arm.json -f all -", input: log[..size])
      expect whole.stdout.starts_with(outcome.stdout)
      expect outcome.exit_code == if log[..size].ends_with("\n") { 0 } else { 2 }
    }
  })
}

// Joint 4 has its upper warning at 175000, and its upper limit at 185000.
const example_arm: [u8] = embed "../example/arm.json"

fn run_example_arm(filters: Str, log: Str) -> CommandResult {
  write_file("arm.json", example_arm)
  write_file("log.csv", log)
  run_filters(filters, "log.csv")
}

const noted_columns = "time,j1,j2,j3,j4,j5,j6,program,line,note\n"

test "two stray quotes can't hide the rows between them" with scenarios {
  log = noted_columns
    + "0,0,0,0,170000,20000,0,weld,1,\"check torch\n"
    + "1000,0,0,0,190000,20000,0,weld,2,\n"
    + "2000,0,0,0,170000,20000,0,weld,3,nozzle 5/8\"\n"
    + "3000,0,0,0,170000,20000,0,weld,4,\n"
  with_tool(() => {
    expect run_example_arm("true", log) == refusal("log.csv:2: a quote isn't closed", header)
  })
}

test "only the events before a line that ends inside a quote are printed" with scenarios {
  log = columns
    + "0,0,0,0,170000,20000,0,weld,1\n"
    + "1000,0,0,0,180000,20000,0,weld,2\n"
    + "2000,0,0,0,190000,20000,0,\"weld\ndoor\",3\n"
    + "3000,0,0,0,170000,20000,0,weld,4\n"
  with_tool(() => {
    expect run_example_arm("true", log.replace("\n", "\r\n")) == refusal(
      "log.csv:4: a quote isn't closed",
      header + "log.csv,500,4,warning,upper,enter,10000,weld,1,0,0,0,175000,20000,0\n",
    )
  })
}

test "a cell can't have a line break, in any column of any line" with scenarios {
  (broken, column) = (each(0..4), each(0..10))
  var before = "", log = ""
  for index, line in cut_log {
    var cells = line.split(',').map(cell => Text(cell))
    if index == broken {
      before = log
      cells[column] = "\"{cells[column]}\n\""
    }

    log.add(cells.join(",") + "\n")
  }

  with_tool(() => {
    printed = run_filters("true", "-", before).stdout
    expect run_filters("true", "-", log) == refusal("-:{broken + 1}: a quote isn't closed", printed)
  })
}

test "a quoted cell that closes on its own line can have commas and quotes" with scenarios {
  program = `"weld, ""left"""`
  log = noted_columns
    + "0,0,0,0,170000,20000,0,{program},1,\"nozzle 5/8\"\"\"\n"
    + "1000,0,0,0,190000,20000,0,weld,2,\"\"\n"
  with_tool(() => {
    expect run_example_arm(`kind = "limit"`, log) == CommandResult {
      stdout: header + "log.csv,750,4,limit,upper,enter,0,{program},1,0,0,0,185000,20000,0\n",
    }
  })
}

const past_limit_log =
  columns + "0,0,0,0,170000,20000,0,weld,1\n" + "1000,0,0,0,190000,20000,0,weld,2\n"

test "a filter with a mistyped value is refused, whatever the log holds" with scenarios {
  kinds = `it can be "limit", "warning" or "flip"`
  sides = `it can be "lower" or "upper"`
  joints = "it can be 1, 2, 3, 4, 5 or 6"
  cases: List<(Text, Text)> = [
    ("# limits\nkind = \"warning\"\nkind = \"limt\"\n", "3: kind is never \"limt\": {kinds}"),
    (`kind = "Limit"`, "1: kind is never \"Limit\": {kinds}"),
    (`side = "max"`, "1: side is never \"max\": {sides}"),
    (`true or not ("Upper" != side)`, "1: side is never \"Upper\": {sides}"),
    (`direction = "exit"`, `1: direction is never "exit": it can be "enter" or "leave"`),
    ("joint = 7", "1: joint is never 7: {joints}"),
    (`kind = "limit" and joint not in (4, 66)`, "1: joint is never 66: {joints}"),
  ]

  with_tool(() => {
    for (filters, message) in cases {
      for log in [past_limit_log, columns] {
        expect run_example_arm(filters, log) == refusal("saved:{message}")
      }
    }
  })
}

test "other operators, other fields and mismatched values aren't taken for typos" with scenarios {
  filters = """
    kind contains "zzz" or kind = null or program = "limt" or margin = 7
    joint = 4.0 and joint < 7 and kind starts_with "LIM" and direction in ("enter", "leave")
    """
  with_tool(() => {
    expect run_example_arm(filters, past_limit_log) == CommandResult {
      stdout: header + "log.csv,750,4,limit,upper,enter,0,weld,1,0,0,0,185000,20000,0\n",
    }

    mismatch = run_example_arm(`joint = "4"`, past_limit_log)
    expect mismatch.exit_code == 1 and mismatch.stdout == header
    expect mismatch.stderr.contains(`the field "joint" can't be compared`)
  })
}

test "the command line needs an arm, filters and a log" with scenarios {
  with_tool(() => {
    expect run_command(each("-a arm.json -f all", "-a arm.json a.csv", "-f all a.csv")).exit_code
      == 2
    expect run_command("--help").stdout.contains("usage")
  })
}

test "a second file of filters is refused, so that the first isn't silently dropped"
    with scenarios {
  with_tool(() => { expect run_filters("true", "-f all a.csv").exit_code == 2 })
}

// Changes one byte of a valid file, or truncates the file there.
test "a damaged file is either read or refused with a message" (position: u16, new_byte: u8?)
    with scenarios {
  (name, text) = each(("arm.json", arm_file), ("a.csv", weld_log[..]))
  var damaged = copy text.bytes
  index = Int(position) % damaged.size
  if new_byte is some(byte) { damaged[index] = byte } else { damaged.truncate(index) }
  with_tool(() => {
    write_file(name, damaged)
    outcome = run_filters("true")
    if not outcome.stderr.is_empty() or outcome.exit_code != 0 {
      expect outcome.exit_code == 2 and outcome.stderr.starts_with("limit-events: {name}:")
    }
  })
}

test "a reader that goes away ends the tool with 141" with scenarios {
  with_tool(() => {
    process = start_command("-a arm.json -f all a.csv")
    process.close_output()
    expect process.wait_for_exit(1m) == 141
  })
}
