// What filters pick, and the filters that stop a run.
import server/scenarios { CommandResult }
import ../main { with_arm }
import ./helpers {
  columns, events_header, example_arm, example_log, example_stays, flip_row, limit_row,
  limit_then_flip_log, refusal, run_piped, run_stays, run_tool, stays_header, uniform_arm,
  warning_row,
}

test "only the events that some filter picks are printed, and each just once" with scenarios {
  with_arm(uniform_arm, () => {
    expect run_tool(
      `kind = "limit" and joint in (4, 6) and program starts_with "weld"`,
      limit_then_flip_log,
    ) == CommandResult { stdout: events_header + limit_row }
    expect run_tool("joint = 5\ntrue\njoint = 4", limit_then_flip_log)
      == CommandResult { stdout: events_header + warning_row + limit_row + flip_row }
    expect run_tool("joint = 1", limit_then_flip_log) == CommandResult { stdout: events_header }
  })
}

// Between them, these events have every kind, side and direction. The last three are jogged by
// hand.
const every_kind_log = columns
  + "0,-171000,0,0,0,10000,0,weld,7\n"
  + "1000,-161000,0,0,0,10000,0,,\n"
  + "2000,-161000,0,0,0,0,175000,park,0\n"

const every_kind_rows: List<Text> = [
  "log.csv,100,1,limit,lower,leave,0,weld,7,-170000,0,0,0,10000,0\n",
  "log.csv,600,1,warning,lower,leave,5000,weld,7,-165000,0,0,0,10000,0\n",
  "log.csv,1700,5,flip,upper,enter,3000,,,-161000,0,0,0,3000,122500\n",
  "log.csv,1942+6/7,6,warning,upper,enter,5000,,,-161000,0,0,0,571,165000\n",
  "log.csv,1971+3/7,6,limit,upper,enter,0,,,-161000,0,0,0,286,170000\n",
]

test "a filter sees each field as its row shows it" with scenarios {
  cases: List<(Text, List<Int>)> = [
    ("time > 1942.85", [3, 4]),
    ("joint = 5", [2]),
    (`kind = "limit"`, [0, 4]),
    (`kind = "warning"`, [1, 3]),
    (`kind = "flip"`, [2]),
    (`side = "lower"`, [0, 1]),
    (`side = "upper"`, [2, 3, 4]),
    (`direction = "leave"`, [0, 1]),
    (`direction = "enter"`, [2, 3, 4]),
    ("margin = 0", [0, 4]),
    ("margin = 3000", [2]),
    ("margin = 5000", [1, 3]),
    (`program = "weld" and line = 7`, [0, 1]),
    ("program = null and line = null", [2, 3, 4]),
    (`program = "" or line = 0`, []),
  ]

  with_arm(uniform_arm, () => {
    for (filter, picked) in cases {
      expect run_tool(filter, every_kind_log) == CommandResult {
        stdout: events_header + picked.map(index => every_kind_rows[index]).join(""),
      }
    }
  })
}

test "a filter can tell a blank from a line of 0" with scenarios {
  log = columns
    + "0,0,0,0,0,6000,0,,\n"
    + "1200,0,0,0,0,-6000,0,a\u{1b}b,0\n"
    + "2400,0,0,0,0,6000,0,park,1\n"
    + "3600,0,0,0,0,-6000,0,park,2\n"
  with_arm(example_arm, () => {
    expect run_tool("program = null\nline = 0\n", log) == CommandResult {
      stdout: events_header
        + "log.csv,300,5,flip,upper,enter,3000,,,0,0,0,0,3000,0\n"
        + "log.csv,1500,5,flip,lower,enter,3000,a\u{fffd}b,0,0,0,0,0,-3000,0\n",
    }
  })
}

test "a filter compares a time before zero exactly, to its last place" with scenarios {
  sixes = "6".repeat(29)
  log = "line,j6,j5,j4,j3,j2,j1,torque,program,time\r\n"
    + "7,3000,50000,0,0,-94000,0,x,weld,-1000\r\n"
    + "8,6000,50000,0,0,-97000,0,x,weld,0\r\n"
    + "9,6000,50000,0,0,-103000,0,x,weld,1000\r\n"
  with_arm(example_arm, () => {
    expect run_piped("time > -666.{sixes}7 and time < -666.{sixes}6\n", log) == CommandResult {
      stdout: events_header
        + "-,-667+1/3,2,warning,lower,enter,5000,weld,7,0,-95000,0,0,50000,4000\n",
    }
  })
}

test "filters pick whole stays" with scenarios {
  filters = """
    kind = "warning" and margin < 2000 and program starts_with "weld"
    duration = 0 and open = "none"
    kind = "flip" and start <= 1000
    """
  log = columns
    + "0,0,0,0,0,9000,330000,weld,1\n"
    + "3000,0,0,0,0,-9000,349000,weld,2\n"
    + "6000,0,0,0,0,-9000,330000,weld,3\n"
    + "9000,0,0,0,0,-3000,341000,weld,4\n"
    + "12000,0,0,0,0,-9000,330000,park,1\n"
    + "15000,0,0,0,0,-9000,350000,park,2\n"
    + "18000,0,0,0,0,-9000,330000,park,3\n"
  with_arm(example_arm, () => {
    expect run_stays(filters, log) == CommandResult {
      stdout: stays_header
        + "log.csv,1500,5,flip,upper,0,weld,1,1000,2000,1000,1,none,0,0,0,0,0,339500\n"
        + "log.csv,3000,6,warning,upper,1000,weld,2,1578+18/19,4421+1/19,2843,1,none,0,0,0,0,-9000,349000\n"
        + "log.csv,9000,5,flip,lower,3000,weld,4,9000,9000,0,1,none,0,0,0,0,-3000,341000\n"
        + "log.csv,15000,6,limit,upper,0,park,2,15000,15000,0,1,none,0,0,0,0,-9000,350000\n",
    }
  })
}

test "a filter that can't decide stops the run at that event" with scenarios {
  with_arm(uniform_arm, () => {
    expect run_tool("true\njoint = 5 and speed > 3", limit_then_flip_log, "log.csv log.csv")
      == CommandResult {
        exit_code: 1,
        stdout: events_header + warning_row + limit_row,
        stderr: "limit-events: saved:2: this filter can't decide the flip event of joint 5 at time 5400 "
          + "in log.csv: it lacks the field \"speed\" (events have time, joint, kind, side, direction, "
          + "margin, program, line)\n",
      }
  })
}

test "a filter stops the run only at the first event that it can't decide" with scenarios {
  log = columns
    + "0,0,0,0,170000,50000,0,weld,1\n"
    + "1000,0,0,0,180000,50000,0,weld,2\n"
    + "2000,0,0,0,190000,50000,0,weld,3\n"
  with_arm(example_arm, () => {
    outcome = run_tool("true\nkind = \"limit\" and speed > 3\n", log)
    expect outcome.exit_code == 1 and outcome.stderr.contains(`it lacks the field "speed"`)
    expect outcome.stdout
      == events_header + "log.csv,500,4,warning,upper,enter,10000,weld,1,0,0,0,175000,50000,0\n"
  })
}

test "a filter that needs a direction stops the run at that stay" with scenarios {
  with_arm(example_arm, () => {
    expect run_stays(`kind = "limit" or direction = "enter"`, example_log) == CommandResult {
      exit_code: 1,
      stdout: stays_header + example_stays[0],
      stderr: "limit-events: saved:1: this filter can't decide the warning stay of joint 4 at time "
        + "200000 in log.csv: it lacks the field \"direction\" (stays have time, joint, kind, side, "
        + "margin, program, line, start, end, duration, visits, open, changes)\n",
    }
  })
}

const past_limit_log =
  columns + "0,0,0,0,170000,20000,0,weld,1\n" + "1000,0,0,0,190000,20000,0,weld,2\n"

test "a filter with a mistyped value is refused, whatever the log holds" with scenarios {
  kinds = `it can be "limit", "warning" or "flip"`
  sides = `it can be "lower" or "upper"`
  joints = "it can be 1, 2, 3, 4, 5 or 6"
  cases: List<(Text, Text)> = [
    ("# limits\nkind = \"warning\"\nkind = \"limt\"\n", "3: kind is never \"limt\": {kinds}"),
    (`kind = "Limit"`, "1: kind is never \"Limit\": {kinds}"),
    (`side = "max"`, "1: side is never \"max\": {sides}"),
    (`true or not ("Upper" != side)`, "1: side is never \"Upper\": {sides}"),
    (`direction = "exit"`, `1: direction is never "exit": it can be "enter" or "leave"`),
    ("joint = 7", "1: joint is never 7: {joints}"),
    (`kind = "limit" and joint not in (4, 66)`, "1: joint is never 66: {joints}"),
  ]

  with_arm(example_arm, () => {
    for (filters, message) in cases {
      for log in [past_limit_log, columns] {
        expect run_tool(filters, log) == refusal("saved:{message}")
      }
    }
  })
}

test "a mistyped value for open is refused" with scenarios {
  with_arm(example_arm, () => {
    expect run_stays(`open = "no"`, example_log)
      == refusal(`saved:1: open is never "no": it can be "start", "end", "both" or "none"`)
  })
}

test "other operators, other fields and mismatched values aren't taken for typos" with scenarios {
  filters = """
    kind contains "zzz" or kind = null or program = "limt" or margin = 7
    joint = 4.0 and joint < 7 and kind starts_with "LIM" and direction in ("enter", "leave")
    """
  with_arm(example_arm, () => {
    expect run_tool(filters, past_limit_log) == CommandResult {
      stdout: events_header + "log.csv,750,4,limit,upper,enter,0,weld,1,0,0,0,185000,20000,0\n",
    }

    mismatch = run_tool(`joint = "4"`, past_limit_log)
    expect mismatch.exit_code == 1 and mismatch.stdout == events_header
    expect mismatch.stderr.contains(`the field "joint" can't be compared`)
  })
}
