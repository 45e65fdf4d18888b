// These tests run the real main on a simulated machine.
import server/scenarios { CommandResult, run_command, start_command, write_file }

// Joint 4 has its upper warning at 175000, and its upper limit at 185000.
const example_arm: Str = embed "../example/arm.json"

// Each joint has its upper warning at 165000, and its upper limit at 170000.
const uniform_arm = """
  \{
    "j1": \{"min": -170000, "max": 170000, "margin": 5000},
    "j2": \{"min": -170000, "max": 170000, "margin": 5000},
    "j3": \{"min": -170000, "max": 170000, "margin": 5000},
    "j4": \{"min": -170000, "max": 170000, "margin": 5000},
    "j5": \{"min": -170000, "max": 170000, "margin": 5000},
    "j6": \{"min": -170000, "max": 170000, "margin": 5000},
    "flip_band": 3000
  }
  """

const columns = "time,j1,j2,j3,j4,j5,j6,program,line\n"

const limit_then_flip_log = columns
  + "0,0,0,0,160000,10000,0,weld_door,10\n"
  + "4000,3000,0,0,175000,10000,0,weld_door,11\n"
  + "8000,3000,0,0,175000,-10000,0,park,1\n"

const events_header = "log,time,joint,kind,side,direction,margin,program,line,j1,j2,j3,j4,j5,j6\n"

const warning_row =
  "log.csv,1333+1/3,4,warning,upper,enter,5000,weld_door,10,1000,0,0,165000,10000,0\n"

const limit_row = "log.csv,2666+2/3,4,limit,upper,enter,0,weld_door,10,2000,0,0,170000,10000,0\n"
const flip_row = "log.csv,5400,5,flip,upper,enter,3000,weld_door,11,3000,0,0,175000,3000,0\n"

// Runs a test's commands on a machine whose only file is arm.json.
fn with_arm(arm: Str, scene: fn()) {
  scenarios.run(main, autostart: false, files: [("arm.json", arm.bytes)], scene)
}

// Writes the files `saved` and log.csv afresh, and ends the command line with `args`.
fn run_tool(filters: [u8], log: [u8], args: Str = "log.csv", input: [u8] = []) -> CommandResult {
  write_file("saved", filters)
  write_file("log.csv", log)
  run_command("--arm arm.json --filters saved {args}", input: input)
}

fn run_stays(filters: Str, log: Str, args: Str = "log.csv") -> CommandResult {
  run_tool(filters, log, "--stays {args}")
}

// Gives the log as standard input.
fn run_piped(filters: Str, log: [u8]) -> CommandResult { run_tool(filters, "", "-", input: log) }

// For a test that writes its own command line. The file `all` has a filter that picks everything.
fn write_valid_files() {
  write_file("all", "true")
  write_file("log.csv", limit_then_flip_log)
}

fn refusal(message: Str, stdout: Str = "") -> CommandResult {
  CommandResult { exit_code: 2, stdout, stderr: "limit-events: {message}\n" }
}

test "only the events that some filter picks are printed, and each just once" with scenarios {
  with_arm(uniform_arm, () => {
    expect run_tool(
      `kind = "limit" and joint in (4, 6) and program starts_with "weld"`,
      limit_then_flip_log,
    ) == CommandResult { stdout: events_header + limit_row }
    expect run_tool("joint = 5\ntrue\njoint = 4", limit_then_flip_log)
      == CommandResult { stdout: events_header + warning_row + limit_row + flip_row }
    expect run_tool("joint = 1", limit_then_flip_log) == CommandResult { stdout: events_header }
  })
}

// Between them, these events have every kind, side and direction. The last three are jogged by
// hand.
const every_kind_log = columns
  + "0,-171000,0,0,0,10000,0,weld,7\n"
  + "1000,-161000,0,0,0,10000,0,,\n"
  + "2000,-161000,0,0,0,0,175000,park,0\n"

const every_kind_rows: List<Text> = [
  "log.csv,100,1,limit,lower,leave,0,weld,7,-170000,0,0,0,10000,0\n",
  "log.csv,600,1,warning,lower,leave,5000,weld,7,-165000,0,0,0,10000,0\n",
  "log.csv,1700,5,flip,upper,enter,3000,,,-161000,0,0,0,3000,122500\n",
  "log.csv,1942+6/7,6,warning,upper,enter,5000,,,-161000,0,0,0,571,165000\n",
  "log.csv,1971+3/7,6,limit,upper,enter,0,,,-161000,0,0,0,286,170000\n",
]

test "a filter sees each field as its row shows it" with scenarios {
  cases: List<(Text, List<Int>)> = [
    ("time > 1942.85", [3, 4]),
    ("joint = 5", [2]),
    (`kind = "limit"`, [0, 4]),
    (`kind = "warning"`, [1, 3]),
    (`kind = "flip"`, [2]),
    (`side = "lower"`, [0, 1]),
    (`side = "upper"`, [2, 3, 4]),
    (`direction = "leave"`, [0, 1]),
    (`direction = "enter"`, [2, 3, 4]),
    ("margin = 0", [0, 4]),
    ("margin = 3000", [2]),
    ("margin = 5000", [1, 3]),
    (`program = "weld" and line = 7`, [0, 1]),
    ("program = null and line = null", [2, 3, 4]),
    (`program = "" or line = 0`, []),
  ]

  with_arm(uniform_arm, () => {
    for (filter, picked) in cases {
      expect run_tool(filter, every_kind_log) == CommandResult {
        stdout: events_header + picked.map(index => every_kind_rows[index]).join(""),
      }
    }
  })
}

test "a line of 0 is printed as 0, and not as a blank" with scenarios {
  with_arm(uniform_arm, () => {
    expect run_tool("line = 0", limit_then_flip_log.replace("weld_door,11", "weld_door,0"))
      == CommandResult { stdout: events_header + flip_row.replace("weld_door,11", "weld_door,0") }
  })
}

test "a filter that can't decide stops the run at that event" with scenarios {
  with_arm(uniform_arm, () => {
    expect run_tool("true\njoint = 5 and speed > 3", limit_then_flip_log, "log.csv log.csv")
      == CommandResult {
        exit_code: 1,
        stdout: events_header + warning_row + limit_row,
        stderr: "limit-events: saved:2: this filter can't decide the flip event of joint 5 at time 5400 "
          + "in log.csv: it lacks the field \"speed\" (events have time, joint, kind, side, direction, "
          + "margin, program, line)\n",
      }
  })
}

test "each log is scanned by itself, and - is standard input" with scenarios {
  with_arm(uniform_arm, () => {
    expect run_tool("joint = 5", limit_then_flip_log, "log.csv -", input: limit_then_flip_log)
      == CommandResult { stdout: events_header + flip_row + flip_row.replace("log.csv", "-") }
  })
}

test "a joint that rests on a limit enters once, and leaves only if it has been past"
    with scenarios {
  angles = [169000, 170000, 170000, 169000, 171000, 170000, 170000, 169000]
  var log = copy columns
  for index, angle in angles { log.add("{1000 * index},{angle},0,0,0,9000,0,,\n") }
  with_arm(uniform_arm, () => {
    expect run_piped("true", log) == CommandResult {
      stdout: events_header
        + "-,1000,1,limit,upper,enter,0,,,170000,0,0,0,9000,0\n"
        + "-,3500,1,limit,upper,enter,0,,,170000,0,0,0,9000,0\n"
        + "-,6000,1,limit,upper,leave,0,,,170000,0,0,0,9000,0\n",
    }
  })
}

test "a spreadsheet's log is read, and a program's name is safe to show" with scenarios {
  with_arm(uniform_arm, () => {
    log = limit_then_flip_log.replace("weld_door", "\"a,\u{1b}b\"").replace("\n", "\r\n")
    expect run_tool("joint = 5", "\u{feff}{log}")
      == CommandResult { stdout: events_header + flip_row.replace("weld_door", "\"a,\u{fffd}b\"") }
  })
}

test "a log's name is safe to show" with scenarios {
  with_arm(uniform_arm, () => {
    write_file("a\u{1b},b.csv", limit_then_flip_log)
    expect run_tool("joint = 5", "", "a\u{1b},b.csv") == CommandResult {
      stdout: events_header + flip_row.replace("log.csv", "\"a\u{fffd},b.csv\""),
    }
  })
}

test "bad input stops the run, and the message says where it is" with scenarios {
  with_arm(uniform_arm, () => {
    expect run_tool("true", limit_then_flip_log, "b.csv")
      == refusal("b.csv: no such file or folder", events_header)
    expect run_piped("true", "") == refusal("-:1: there's no header row", events_header)
    expect run_tool("\njoint =", limit_then_flip_log)
      == refusal("saved:2: expected a name or a value at byte 7")
    expect run_tool(concat(["# ", [u8(0xff)]]), limit_then_flip_log)
      == refusal("saved: it isn't UTF-8 text")
    expect run_tool("joint = 5", limit_then_flip_log + "9000,0,x,0,0,0,0,park,2\n")
      == refusal("log.csv:5: j2: must be a whole number", events_header + flip_row)

    write_file("arm.json", uniform_arm.replace("3000", "0"))
    expect run_tool("true", limit_then_flip_log)
      == refusal(`arm.json: "flip_band": must be at least 1`)
  })
}

test "a file that's missing or cut short stops the run, even with good logs after it"
    with scenarios {
  with_arm(uniform_arm, () => {
    write_valid_files()
    expect run_command("-a gone -f all log.csv") == refusal("gone: no such file or folder")
    expect run_command("-a arm.json -f gone log.csv") == refusal("gone: no such file or folder")

    write_file("cut.csv", columns + "0,0,0,0,0,0,0,\"weld")
    expect run_tool("joint = 5", limit_then_flip_log, "log.csv cut.csv log.csv") == refusal(
      "cut.csv:2: a quote isn't closed, and this line has no line ending, so the log may have been "
        + "cut short",
      events_header + flip_row,
    )

    write_file("cut.csv", columns + "0,0,0,0,0,0,0,\"weld\n")
    expect run_tool("joint = 5", limit_then_flip_log, "log.csv cut.csv log.csv")
      == refusal("cut.csv:2: a quote isn't closed", events_header + flip_row)
  })
}

// The whole row would end in 171000, with joint 4 still past its limit.
test "a log that ends in the middle of an angle is refused" with scenarios {
  log = "program,line,time,j1,j2,j3,j5,j6,j4\n"
    + "weld,1,0,0,0,0,9000,0,172000\n"
    + "weld,2,1000,0,0,0,9000,0,17"
  with_arm(uniform_arm, () => {
    expect run_tool("true", log) == refusal(
      "log.csv:3: this line has no line ending, so the log may have been cut short",
      events_header,
    )
  })
}

// The last event is right at the last sample, so it shows every cell of that row but the note.
const intact_lines: List<Text> = [
  "time,j1,j2,j3,j4,j5,j6,program,line,note",
  "1,11,22,33,172000,9000,66,weld,10,ok",
  "1000,12,23,34,171000,8000,67,weld,11,ok",
  "20000,13,24,35,165000,3000,68,park,12,ok",
]

test "a log that's cut anywhere gives only the whole log's events, and is refused if it's mid-line"
    with scenarios {
  // Each column takes a turn at being the last.
  (first, ending) = (each(0..10), each("\n", "\r\n"))
  var log = ""
  for line in intact_lines {
    cells = line.split(',').list()
    log.add((cells[first..] + cells[..first]).join(",") + ending)
  }

  with_arm(uniform_arm, () => {
    whole = run_piped("true", log)
    expect whole.exit_code == 0 and whole.stdout.lines().size == 3
    for size in 0..log.size {
      outcome = run_piped("true", log[..size])
      expect whole.stdout.starts_with(outcome.stdout)
      is_whole = log[..size].ends_with("\n") and log[..size].lines().size > 1
      expect outcome.exit_code == if is_whole { 0 } else { 2 }
    }
  })
}

const columns_with_note = "time,j1,j2,j3,j4,j5,j6,program,line,note\n"

test "two stray quotes can't hide the rows between them" with scenarios {
  log = columns_with_note
    + "0,0,0,0,170000,20000,0,weld,1,\"check torch\n"
    + "1000,0,0,0,190000,20000,0,weld,2,\n"
    + "2000,0,0,0,170000,20000,0,weld,3,nozzle 5/8\"\n"
    + "3000,0,0,0,170000,20000,0,weld,4,\n"
  with_arm(example_arm, () => {
    expect run_tool("true", log) == refusal("log.csv:2: a quote isn't closed", events_header)
  })
}

test "only the events before a line that ends inside a quote are printed" with scenarios {
  log = columns
    + "0,0,0,0,170000,20000,0,weld,1\n"
    + "1000,0,0,0,180000,20000,0,weld,2\n"
    + "2000,0,0,0,190000,20000,0,\"weld\ndoor\",3\n"
    + "3000,0,0,0,170000,20000,0,weld,4\n"
  with_arm(example_arm, () => {
    expect run_tool("true", log.replace("\n", "\r\n")) == refusal(
      "log.csv:4: a quote isn't closed",
      events_header + "log.csv,500,4,warning,upper,enter,10000,weld,1,0,0,0,175000,20000,0\n",
    )
  })
}

test "a cell can't have a line break, in any column of any line" with scenarios {
  (broken, column) = (each(0..4), each(0..10))
  var before = "", log = ""
  for index, line in intact_lines {
    var cells = line.split(',').map(cell => Text(cell))
    if index == broken {
      before = log
      cells[column] = "\"{cells[column]}\n\""
    }

    log.add(cells.join(",") + "\n")
  }

  with_arm(uniform_arm, () => {
    printed = run_piped("true", before).stdout
    expect run_piped("true", log) == refusal("-:{broken + 1}: a quote isn't closed", printed)
  })
}

test "a quoted cell that closes on its own line can have commas and quotes" with scenarios {
  program = `"weld, ""left"""`
  log = columns_with_note
    + "0,0,0,0,170000,20000,0,{program},1,\"nozzle 5/8\"\"\"\n"
    + "1000,0,0,0,190000,20000,0,weld,2,\"\"\n"
  with_arm(example_arm, () => {
    expect run_tool(`kind = "limit"`, log) == CommandResult {
      stdout: events_header
        + "log.csv,750,4,limit,upper,enter,0,{program},1,0,0,0,185000,20000,0\n",
    }
  })
}

const past_limit_log =
  columns + "0,0,0,0,170000,20000,0,weld,1\n" + "1000,0,0,0,190000,20000,0,weld,2\n"

test "a filter with a mistyped value is refused, whatever the log holds" with scenarios {
  kinds = `it can be "limit", "warning" or "flip"`
  sides = `it can be "lower" or "upper"`
  joints = "it can be 1, 2, 3, 4, 5 or 6"
  cases: List<(Text, Text)> = [
    ("# limits\nkind = \"warning\"\nkind = \"limt\"\n", "3: kind is never \"limt\": {kinds}"),
    (`kind = "Limit"`, "1: kind is never \"Limit\": {kinds}"),
    (`side = "max"`, "1: side is never \"max\": {sides}"),
    (`true or not ("Upper" != side)`, "1: side is never \"Upper\": {sides}"),
    (`direction = "exit"`, `1: direction is never "exit": it can be "enter" or "leave"`),
    ("joint = 7", "1: joint is never 7: {joints}"),
    (`kind = "limit" and joint not in (4, 66)`, "1: joint is never 66: {joints}"),
  ]

  with_arm(example_arm, () => {
    for (filters, message) in cases {
      for log in [past_limit_log, columns] {
        expect run_tool(filters, log) == refusal("saved:{message}")
      }
    }
  })
}

test "other operators, other fields and mismatched values aren't taken for typos" with scenarios {
  filters = """
    kind contains "zzz" or kind = null or program = "limt" or margin = 7
    joint = 4.0 and joint < 7 and kind starts_with "LIM" and direction in ("enter", "leave")
    """
  with_arm(example_arm, () => {
    expect run_tool(filters, past_limit_log) == CommandResult {
      stdout: events_header + "log.csv,750,4,limit,upper,enter,0,weld,1,0,0,0,185000,20000,0\n",
    }

    mismatch = run_tool(`joint = "4"`, past_limit_log)
    expect mismatch.exit_code == 1 and mismatch.stdout == events_header
    expect mismatch.stderr.contains(`the field "joint" can't be compared`)
  })
}

test "the command line needs an arm, filters and a log" with scenarios {
  with_arm(uniform_arm, () => {
    write_valid_files()
    expect run_command(
      each("-a arm.json -f all", "-a arm.json log.csv", "-f all log.csv")
    ).exit_code == 2
    expect run_command("--help").stdout.contains("usage")
  })
}

test "a second file of filters is refused, so that the first isn't silently dropped"
    with scenarios {
  with_arm(uniform_arm, () => {
    write_valid_files()
    expect run_tool("true", limit_then_flip_log, "-f all log.csv").exit_code == 2
  })
}

// Changes one byte of a valid file, or truncates the file there.
test "a damaged file is either read or refused with a message" (position: u16, new_byte: u8?)
    with scenarios {
  (name, text) = each(("arm.json", uniform_arm), ("log.csv", limit_then_flip_log[..]))
  var damaged = copy text.bytes
  index = Int(position) % damaged.size
  if new_byte is some(byte) { damaged[index] = byte } else { damaged.truncate(index) }
  with_arm(uniform_arm, () => {
    write_valid_files()
    write_file(name, damaged)
    outcome = run_command("-a arm.json -f all log.csv")
    if not outcome.stderr.is_empty() or outcome.exit_code != 0 {
      expect outcome.exit_code == 2 and outcome.stderr.starts_with("limit-events: {name}:")
    }
  })
}

test "a reader that goes away ends the tool with 141" with scenarios {
  with_arm(uniform_arm, () => {
    write_valid_files()
    process = start_command("-a arm.json -f all log.csv")
    process.close_output()
    expect process.wait_for_exit(1m) == 141
  })
}

const stays_header =
  "log,time,joint,kind,side,margin,program,line,start,end,duration,visits,open,j1,j2,j3,j4,j5,j6\n"

const example_log: Str = embed "../example/log.csv"

const example_stays: List<Text> = [
  "log.csv,200000,4,limit,upper,-3000,weld_door,12,166666+2/3,300000,133334,1,none,26000,-31000,46000,188000,8000,90000\n",
  "log.csv,200000,4,warning,upper,-3000,weld_door,12,55555+5/9,376923+1/13,321368,1,none,26000,-31000,46000,188000,8000,90000\n",
  "log.csv,450000,5,flip,upper,0,park,1,412500,487500,75000,1,none,33500,-33500,48500,166000,0,90000\n",
]

test "a stay says how close a joint came, where, and for how long" with scenarios {
  merge = each("", "--merge 0 ", "--merge 3600000000 ")
  with_arm(example_arm, () => {
    expect run_stays("true", example_log, "{merge}log.csv")
      == CommandResult { stdout: stays_header + example_stays.join("") }
    expect run_stays("true", columns) == refusal("log.csv:1: the log has no samples", stays_header)
  })
}

test "a stay can be open at a log's start or end, and never merges with another log's"
    with scenarios {
  log = columns
    + "0,-171000,0,0,0,-1000,0,weld,1\n"
    + "1000,-172000,0,0,0,-2000,0,weld,2\n"
    + "2000,-172000,0,0,0,-5000,0,weld,3\n"
  with_arm(example_arm, () => {
    write_file("b.csv", columns + "2500,-170000,0,0,0,0,0,,\n")
    expect run_stays("true", log, "--merge 1000 log.csv b.csv") == CommandResult {
      stdout: stays_header
        + "log.csv,0,5,flip,lower,1000,weld,1,0,1333+1/3,1334,1,start,-171000,0,0,0,-1000,0\n"
        + "log.csv,1000,1,limit,lower,-2000,weld,2,0,2000,2000,1,both,-172000,0,0,0,-2000,0\n"
        + "log.csv,1000,1,warning,lower,-2000,weld,2,0,2000,2000,1,both,-172000,0,0,0,-2000,0\n"
        + "b.csv,2500,1,limit,lower,0,,,2500,2500,0,1,both,-170000,0,0,0,0,0\n"
        + "b.csv,2500,1,warning,lower,0,,,2500,2500,0,1,both,-170000,0,0,0,0,0\n"
        + "b.csv,2500,5,flip,upper,0,,,2500,2500,0,1,both,-170000,0,0,0,0,0\n",
    }
  })
}

test "noise at a warning merges into one stay, up to the exact gap" with scenarios {
  log = columns
    + "0,0,0,0,174000,50000,0,weld,1\n"
    + "1000,0,0,0,176000,50000,0,weld,2\n"
    + "2000,0,0,0,174000,50000,0,weld,3\n"
    + "3000,0,0,0,176000,50000,0,weld,4\n"
    + "4000,0,0,0,178000,50000,0,weld,5\n"
    + "5000,0,0,0,175000,50000,0,weld,6\n"
    + "5500,0,0,0,174999,50000,0,weld,7\n"
    + "6001,0,0,0,175002,50000,0,weld,8\n"
    + "7001,0,0,0,175000,50000,0,weld,9\n"
    + "7501,0,0,0,174000,50000,0,weld,10\n"
    + "8001,0,0,0,174999,50000,0,weld,11\n"
    + "8002,0,0,0,175002,50000,0,weld,12\n"
    + "8003,0,0,0,174999,50000,0,weld,13\n"
    + "9000,0,0,0,170000,50000,0,weld,14\n"
  with_arm(example_arm, () => {
    expect run_stays("true", log, "--merge 1000 log.csv") == CommandResult {
      stdout: stays_header
        + "log.csv,4000,4,warning,upper,7000,weld,5,500,7001,6501,3,none,0,0,0,178000,50000,0\n"
        + "log.csv,8002,4,warning,upper,9998,weld,12,8001+1/3,8002+2/3,2,1,none,0,0,0,175002,50000,0\n",
    }
  })
}

test "filters pick whole stays" with scenarios {
  filters = """
    kind = "warning" and margin < 2000 and program starts_with "weld"
    duration = 0 and open = "none"
    kind = "flip" and start <= 1000
    """
  log = columns
    + "0,0,0,0,0,9000,330000,weld,1\n"
    + "3000,0,0,0,0,-9000,349000,weld,2\n"
    + "6000,0,0,0,0,-9000,330000,weld,3\n"
    + "9000,0,0,0,0,-3000,341000,weld,4\n"
    + "12000,0,0,0,0,-9000,330000,park,1\n"
    + "15000,0,0,0,0,-9000,350000,park,2\n"
    + "18000,0,0,0,0,-9000,330000,park,3\n"
  with_arm(example_arm, () => {
    expect run_stays(filters, log) == CommandResult {
      stdout: stays_header
        + "log.csv,1500,5,flip,upper,0,weld,1,1000,2000,1000,1,none,0,0,0,0,0,339500\n"
        + "log.csv,3000,6,warning,upper,1000,weld,2,1578+18/19,4421+1/19,2843,1,none,0,0,0,0,-9000,349000\n"
        + "log.csv,9000,5,flip,lower,3000,weld,4,9000,9000,0,1,none,0,0,0,0,-3000,341000\n"
        + "log.csv,15000,6,limit,upper,0,park,2,15000,15000,0,1,none,0,0,0,0,-9000,350000\n",
    }
  })
}

test "a filter that needs a direction stops the run at that stay" with scenarios {
  with_arm(example_arm, () => {
    expect run_stays(`kind = "limit" or direction = "enter"`, example_log) == CommandResult {
      exit_code: 1,
      stdout: stays_header + example_stays[0],
      stderr: "limit-events: saved:1: this filter can't decide the warning stay of joint 4 at time "
        + "200000 in log.csv: it lacks the field \"direction\" (stays have time, joint, kind, side, "
        + "margin, program, line, start, end, duration, visits, open, changes)\n",
    }
  })
}

test "a mistyped value for open is refused" with scenarios {
  with_arm(example_arm, () => {
    expect run_stays(`open = "no"`, example_log)
      == refusal(`saved:1: open is never "no": it can be "start", "end", "both" or "none"`)
  })
}

test "only the stays that were final are printed from a damaged log" with scenarios {
  log = columns
    + "0,160000,134000,0,0,50000,0,weld,1\n"
    + "1000,168000,134000,0,0,50000,0,weld,2\n"
    + "2000,160000,134000,0,0,50000,0,weld,3\n"
    + "3000,160000,134000,0,0,50000,0,weld,4\n"
    + "4000,160000,134000,151000,0,50000,0,weld,5\n"
    + "4100,160000,134000,149000,0,50000,0,weld,6\n"
    + "4200,160000,oops,0,0,50000,0,weld,7\n"
  with_arm(example_arm, () => {
    expect run_stays("true", log, "--merge 500 log.csv") == refusal(
      "log.csv:8: j2: must be a whole number",
      stays_header
        + "log.csv,1000,1,warning,upper,2000,weld,2,625,1375,750,1,none,168000,134000,0,0,50000,0\n",
    )
  })
}

test "--merge needs --stays, and a whole number up to an hour" with scenarios {
  with_arm(uniform_arm, () => {
    for options in ["--merge 1000", "--merge 0"] {
      outcome = run_tool("true", limit_then_flip_log, "{options} log.csv")
      expect outcome.exit_code == 2 and outcome.stdout == ""
      expect outcome.stderr.contains("--merge needs --stays")
    }

    for value in ["-1", "3600000001", "1.5", "1e3", "1ms", "", "99999999999999999999"] {
      outcome = run_stays("true", limit_then_flip_log, "--merge={value} log.csv")
      expect outcome.exit_code == 2 and outcome.stdout == "" and outcome.stderr.contains("--merge")
    }
  })
}

const weld_then_closer_park_log = columns
  + "0,0,0,0,166500,50000,0,weld,1\n"
  + "10000,0,0,0,183500,50000,0,weld,2\n"
  + "20000,0,0,0,166500,50000,0,weld,3\n"
  + "30000,0,0,0,165500,50000,0,park,1\n"
  + "40000,0,0,0,184500,50000,0,park,2\n"
  + "50000,0,0,0,165500,50000,0,park,3\n"

const weld_stay =
  "log.csv,10000,4,warning,upper,1500,weld,2,5000,15000,10000,1,none,0,0,0,183500,50000,0\n"

const park_stay =
  "log.csv,40000,4,warning,upper,500,park,2,35000,45000,10000,1,none,0,0,0,184500,50000,0\n"

test "a closer call in the next program doesn't hide this one's" with scenarios {
  with_arm(example_arm, () => {
    expect run_stays("true", weld_then_closer_park_log, "--merge 100000 log.csv")
      == CommandResult { stdout: stays_header + weld_stay + park_stay }
    expect run_stays(
      `program = "weld" and margin < 2000`,
      weld_then_closer_park_log,
      "--merge 100000 log.csv",
    ) == CommandResult { stdout: stays_header + weld_stay }
  })
}

test "a stay that a change has ended is printed, though the log is refused later" with scenarios {
  log = weld_then_closer_park_log + "60000,0,0,0,oops,50000,0,park,4\n"
  with_arm(example_arm, () => {
    expect run_stays("true", log, "--merge 100000 log.csv")
      == refusal("log.csv:8: j4: must be a whole number", stays_header + weld_stay)
  })
}

test "a change of program does nothing to events" with scenarios {
  with_arm(example_arm, () => {
    expect run_tool("true", weld_then_closer_park_log) == CommandResult {
      stdout: events_header
        + "log.csv,5000,4,warning,upper,enter,10000,weld,1,0,0,0,175000,50000,0\n"
        + "log.csv,15000,4,warning,upper,leave,10000,weld,2,0,0,0,175000,50000,0\n"
        + "log.csv,35000,4,warning,upper,enter,10000,park,1,0,0,0,175000,50000,0\n"
        + "log.csv,45000,4,warning,upper,leave,10000,park,2,0,0,0,175000,50000,0\n",
    }
  })
}

test "two runs of one program don't share a stay" with scenarios {
  log = columns
    + "0,0,0,0,174000,50000,0,weld,1\n"
    + "1000,0,0,0,176000,50000,0,weld,2\n"
    + "2000,0,0,0,174000,50000,0,weld,3\n"
    + "3000,0,0,0,178000,50000,0,weld,4\n"
    + "4000,0,0,0,174000,50000,0,weld,5\n"
    + "5000,0,0,0,170000,50000,0,park,1\n"
    + "6000,0,0,0,174000,50000,0,weld,1\n"
    + "7000,0,0,0,177000,50000,0,weld,2\n"
    + "8000,0,0,0,174000,50000,0,weld,3\n"
    + "9000,0,0,0,175000,50000,0,weld,4\n"
  with_arm(example_arm, () => {
    expect run_stays("true", log, "--merge 3600000000 log.csv") == CommandResult {
      stdout: stays_header
        + "log.csv,3000,4,warning,upper,7000,weld,4,500,3750,3250,2,none,0,0,0,178000,50000,0\n"
        + "log.csv,7000,4,warning,upper,8000,weld,2,6333+1/3,9000,2667,2,end,0,0,0,177000,50000,0\n",
    }
  })
}

test "a blank is a program of its own, and case matters in a name" with scenarios {
  blank = each("", `""`)
  log = columns
    + "0,0,0,0,0,5000,0,,\n"
    + "1000,0,0,0,0,1000,0,,\n"
    + "2000,0,0,0,0,5000,0,{blank},\n"
    + "3000,0,0,0,0,3000,0,,\n"
    + "4000,0,0,0,0,5000,0,,\n"
    + "5000,0,0,0,0,5000,0,weld,1\n"
    + "6000,0,0,0,0,-5000,0,weld,2\n"
    + "7000,0,0,0,0,-5000,0,Weld,1\n"
    + "8000,0,0,0,0,-1000,0,Weld,2\n"
    + "9000,0,0,0,0,-5000,0,Weld,3\n"
  with_arm(example_arm, () => {
    expect run_stays("true", log, "--merge 100000 log.csv") == CommandResult {
      stdout: stays_header
        + "log.csv,1000,5,flip,upper,1000,,,500,3000,2500,2,none,0,0,0,0,1000,0\n"
        + "log.csv,5500,5,flip,upper,0,weld,1,5200,5800,600,1,none,0,0,0,0,0,0\n"
        + "log.csv,8000,5,flip,lower,1000,Weld,2,7500,8500,1000,1,none,0,0,0,0,-1000,0\n",
    }
  })
}

test "a visit that starts just at a change belongs to the new program" with scenarios {
  log = columns
    + "0,-160000,0,0,0,50000,330000,weld,1\n"
    + "1000,-160000,0,0,0,50000,350000,weld,2\n"
    + "2000,-166000,0,0,0,50000,330000,weld,3\n"
    + "3000,-164000,0,0,0,50000,330000,weld,4\n"
    + "4000,-165000,0,0,0,50000,330000,park,1\n"
    + "5000,-168000,0,0,0,50000,330000,park,2\n"
    + "6000,-162000,0,0,0,50000,330000,park,3\n"
  with_arm(example_arm, () => {
    expect run_stays("true", log, "--merge 100000 log.csv") == CommandResult {
      stdout: stays_header
        + "log.csv,1000,6,limit,upper,0,weld,2,1000,1000,0,1,none,-160000,0,0,0,50000,350000\n"
        + "log.csv,1000,6,warning,upper,0,weld,2,500,1500,1000,1,none,-160000,0,0,0,50000,350000\n"
        + "log.csv,2000,1,warning,lower,4000,weld,3,1833+1/3,2500,667,1,none,-166000,0,0,0,50000,330000\n"
        + "log.csv,5000,1,warning,lower,2000,park,2,4000,5500,1500,1,none,-168000,0,0,0,50000,330000\n",
    }
  })
}

test "a joint that's in a zone across a change has one stay, which is printed once it's out"
    with scenarios {
  log = columns
    + "0,0,0,0,166500,50000,0,weld,1\n"
    + "10000,0,0,0,183500,50000,0,weld,2\n"
    + "20000,0,0,0,184500,50000,0,park,1\n"
    + "30000,0,0,0,165500,50000,0,park,2\n"
  printed = stays_header
    + "log.csv,20000,4,warning,upper,500,park,1,5000,25000,20000,1,none,0,0,0,184500,50000,0\n"
  options = each("log.csv", "--merge 100000 log.csv")
  with_arm(example_arm, () => {
    expect run_stays("true", log, options) == CommandResult { stdout: printed }
    expect run_stays("true", log + "40000,0,0,0,oops,50000,0,park,3\n", options)
      == refusal("log.csv:6: j4: must be a whole number", printed)
  })
}

// Only `park`'s first sample shows the second visit, though the straight line gets there sooner.
test "a visit on the way to the next program doesn't take over this one's" with scenarios {
  log = columns
    + "0,0,0,0,166500,50000,0,weld,1\n"
    + "10000,0,0,0,190000,50000,0,weld,2\n"
    + "20000,0,0,0,166500,50000,0,weld,3\n"
    + "40000,0,0,0,191000,50000,0,park,4\n"
    + "50000,0,0,0,165500,50000,0,park,5\n"
  with_arm(example_arm, () => {
    expect run_stays(`program = "weld" and margin < 2000`, log, "--merge 100000 log.csv")
      == CommandResult {
        stdout: stays_header
          + "log.csv,10000,4,limit,upper,-5000,weld,2,7872+16/47,12127+31/47,4256,1,none,0,0,0,190000,50000,0\n"
          + "log.csv,10000,4,warning,upper,-5000,weld,2,3617+1/47,16382+46/47,12766,1,none,0,0,0,190000,50000,0\n",
      }
  })
}

// After `weld`'s last sample, joint 1 comes in and joint 5 goes right through. Joint 4 is in by
// then.
test "a visit only merges if it starts by its run's last sample" with scenarios {
  log = columns
    + "0,160000,0,0,174000,5000,0,weld,1\n"
    + "1000,168000,0,0,178000,1000,0,weld,2\n"
    + "2000,160000,0,0,174000,5000,0,weld,3\n"
    + "3000,164000,0,0,175000,5000,0,weld,4\n"
    + "4000,166000,0,0,179000,-5000,0,park,1\n"
    + "5000,164000,0,0,171000,-5000,0,park,2\n"
    + "6000,164000,0,0,176000,-5000,0,park,3\n"
    + "7000,164000,0,0,171000,-5000,0,park,4\n"
  with_arm(example_arm, () => {
    expect run_stays("true", log, "--merge 100000 log.csv") == CommandResult {
      stdout: stays_header
        + "log.csv,1000,1,warning,upper,2000,weld,2,625,1375,750,1,none,168000,0,0,178000,1000,0\n"
        + "log.csv,1000,5,flip,upper,1000,weld,2,500,1500,1000,1,none,168000,0,0,178000,1000,0\n"
        + "log.csv,3500,5,flip,upper,0,weld,4,3200,3800,600,1,none,165000,0,0,177000,0,0\n"
        + "log.csv,4000,1,warning,upper,4000,park,1,3500,4500,1000,1,none,166000,0,0,179000,-5000,0\n"
        + "log.csv,4000,4,warning,upper,6000,park,1,250,4500,4250,2,none,166000,0,0,179000,-5000,0\n"
        + "log.csv,6000,4,warning,upper,9000,park,3,5800,6200,400,1,none,164000,0,0,176000,-5000,0\n",
    }
  })
}

const close_call_log = columns
  + "0,0,0,0,166500,50000,0,weld,1\n"
  + "10000,0,0,0,183500,50000,0,weld,2\n"
  + "20000,0,0,0,166500,50000,0,weld,3\n"

// The zeros cover a sample at 190000.
test "a block of zero bytes can't hide a log's rows" with scenarios {
  log = columns
    + "0,0,0,0,170000,50000,0,weld,1\n"
    + "10000,0,0,0,180000,50000,0,weld,2\n"
    + "20000,0,0,0,170000,50000,0,we{"\0".repeat(34)}ld,4\n"
    + "40000,0,0,0,170000,50000,0,weld,5\n"
  with_arm(example_arm, () => {
    expect run_tool("true", log) == refusal(
      "log.csv:4: this line has a zero byte",
      events_header + "log.csv,5000,4,warning,upper,enter,10000,weld,1,0,0,0,175000,50000,0\n",
    )
  })
}

// The zeros join two comments, and cover `margin < 2000`.
test "a block of zero bytes can't hide a filter" with scenarios {
  filters = "# On a limit\nkind = \"limit\"\n# Close {"\0".repeat(27)}wrist\nkind = \"flip\"\n"
  with_arm(example_arm, () => {
    expect run_stays(filters, close_call_log) == refusal("saved:3: this line has a zero byte")
  })
}

// These have quotes, an ignored column, comments, blank lines and letters of two bytes.
const all_syntax_log = "time,j1,j2,j3,j4,j5,j6,program,line,\"Größe\"\r\n"
  + "0,0,0,0,160000,9000,0,\"tür, left\",1,ok\n"
  + "\n"
  + "1000,0,0,0,175000,9000,0,tür,2,\"\"\r\n"
  + "2000,0,0,0,160000,9000,0,park,3,ok\n"

const all_syntax_filters = "# Für die Tür\nprogram = \"tür\"\r\n\n  # Others\njoint = 4\n# End"

// Returns the whole lines before this byte, and the number of the line that it's in.
fn lines_before(text: Str, at: Int) -> (List<u8>, Int) {
  size = text.bytes[..at].find_last('\n').map(ending => ending + 1) else 0
  (text.bytes[..size], text.bytes[..at].count(byte => byte == '\n') + 1)
}

test "a file is refused at its first zero byte, wherever a block of them lies" with scenarios {
  (name, text) = each(("log.csv", all_syntax_log[..]), ("all", all_syntax_filters))
  size = each(1, 2, 36, 4096)
  with_arm(uniform_arm, () => {
    write_valid_files()
    write_file(name, text)
    expect run_command("-a arm.json -f all log.csv").exit_code == 0
    for start in 0..=text.size {
      (before, line) = lines_before(text, start)
      write_file(name, before)
      printed = if name == "all" { "" } else { run_command("-a arm.json -f all log.csv").stdout }

      rest = text.bytes[min(start + size, text.size)..]
      write_file(name, concat([text.bytes[..start], List.filled(size, u8(0)), rest]))
      expect run_command("-a arm.json -f all log.csv")
        == refusal("{name}:{line}: this line has a zero byte", printed)
    }
  })
}

// `weld` comes within 1500, and the joint is still in the zone when `park` comes closer.
test "one filter signs off a program whose stay runs on into the next" with scenarios {
  log = columns
    + "0,0,0,0,166500,50000,0,weld,1\n"
    + "10000,0,0,0,183500,50000,0,weld,2\n"
    + "20000,0,0,0,180000,50000,0,weld,3\n"
    + "30000,0,0,0,180000,50000,0,park,4\n"
    + "40000,0,0,0,184500,50000,0,park,5\n"
    + "50000,0,0,0,165500,50000,0,park,6\n"
    + "60000,0,0,0,184500,50000,0,park,7\n"
    + "70000,0,0,0,165500,50000,0,park,8\n"
  with_arm(example_arm, () => {
    expect run_stays(`(program = "weld" or changes > 0) and margin < 2000`, log) == CommandResult {
      stdout: stays_header
        + "log.csv,40000,4,warning,upper,500,park,5,5000,45000,40000,1,none,0,0,0,184500,50000,0\n",
    }
  })
}

test "a stay's changes include one at its end, but not one at its start" with scenarios {
  filters = "joint = 1 and changes = 1\njoint = 4 and changes = 3\njoint = 6 and changes = 0\n"
  log = columns
    + "0,164000,0,0,180000,50000,330000,weld,1\n"
    + "1000,166000,0,0,181000,50000,330000,weld,2\n"
    + "2000,165000,0,0,180000,50000,340000,park,1\n"
    + "3000,160000,0,0,180000,50000,345000,park,2\n"
    + "4000,160000,0,0,180000,50000,335000,park,3\n"
    + "5000,160000,0,0,180000,50000,330000,,\n"
    + "6000,160000,0,0,180000,50000,330000,weld,1\n"
  with_arm(example_arm, () => {
    expect run_stays(filters, log) == CommandResult {
      stdout: stays_header
        + "log.csv,1000,1,warning,upper,4000,weld,2,500,2000,1500,1,none,166000,0,0,181000,50000,330000\n"
        + "log.csv,3000,6,warning,upper,5000,park,2,2000,3500,1500,1,none,160000,0,0,180000,50000,345000\n"
        + "log.csv,1000,4,warning,upper,4000,weld,2,0,6000,6000,1,both,166000,0,0,181000,50000,330000\n",
    }
  })
}

test "a log with no samples is refused, though one sample is enough" with scenarios {
  log = columns + "0,0,0,0,176000,50000,0,weld,1\n"
  with_arm(example_arm, () => {
    write_file("b.csv", columns + "\n")
    expect run_stays("true", log, "log.csv b.csv log.csv") == refusal(
      "b.csv:2: the log has no samples",
      stays_header + "log.csv,0,4,warning,upper,9000,weld,1,0,0,0,1,both,0,0,0,176000,50000,0\n",
    )
    expect run_tool("true", log) == CommandResult { stdout: events_header }
    expect run_tool("true", columns) == refusal("log.csv:1: the log has no samples", events_header)
  })
}

test "lone CRs between two stray quotes can't hide a row" with scenarios {
  log = columns
    + "0,0,0,0,0,50000,0,\"weld,1\r"
    + "10000,0,0,0,190000,50000,0,weld,2\r"
    + "20000,0,0,0,0,50000,0,weld\",3\n"
  with_arm(example_arm, () => {
    expect run_stays(`kind = "limit"`, log)
      == refusal("log.csv:2: a CR isn't followed by an LF", stays_header)
  })
}

test "a log is refused at a lone CR, wherever it is" with scenarios {
  with_arm(uniform_arm, () => {
    for at in 0..=all_syntax_log.size {
      if all_syntax_log.get(at) == '\n' { continue }
      (before, line) = lines_before(all_syntax_log, at)
      log = concat([all_syntax_log.bytes[..at], "\r", all_syntax_log.bytes[at..]])
      expect run_piped("true", log)
        == refusal("-:{line}: a CR isn't followed by an LF", run_piped("true", before).stdout)
    }
  })
}
