// The rows that are printed without --stays.
import server/scenarios { CommandResult }
import ../main { with_arm }
import ./helpers {
  columns, columns_with_note, events_header, example_arm, flip_row, limit_then_flip_log, run_piped,
  run_tool, uniform_arm,
}

test "a joint that rests on a limit enters once, and leaves only if it has been past"
    with scenarios {
  angles = [169000, 170000, 170000, 169000, 171000, 170000, 170000, 169000]
  var log = copy columns
  for index, angle in angles { log.add("{1000 * index},{angle},0,0,0,9000,0,,\n") }
  with_arm(uniform_arm, () => {
    expect run_piped("true", log) == CommandResult {
      stdout: events_header
        + "-,1000,1,limit,upper,enter,0,,,170000,0,0,0,9000,0\n"
        + "-,3500,1,limit,upper,enter,0,,,170000,0,0,0,9000,0\n"
        + "-,6000,1,limit,upper,leave,0,,,170000,0,0,0,9000,0\n",
    }
  })
}

test "a joint that starts on a limit enters at once, and again each time it comes from the safe side"
    with scenarios {
  angles = [185000, 185000, 184000, 185000, 184000, 186000, 185000, 186000, 185000, 185000, 184000]
  var log = copy columns
  for index, angle in angles {
    log.add("{1000 * index},0,0,0,{angle},50000,0,weld,{index + 1}\n")
  }

  with_arm(example_arm, () => {
    expect run_tool("true", log) == CommandResult {
      stdout: events_header
        + "log.csv,0,4,limit,upper,enter,0,weld,1,0,0,0,185000,50000,0\n"
        + "log.csv,3000,4,limit,upper,enter,0,weld,4,0,0,0,185000,50000,0\n"
        + "log.csv,4500,4,limit,upper,enter,0,weld,5,0,0,0,185000,50000,0\n"
        + "log.csv,9000,4,limit,upper,leave,0,weld,10,0,0,0,185000,50000,0\n",
    }
  })
}

test "a line of 0 is printed as 0, and not as a blank" with scenarios {
  with_arm(uniform_arm, () => {
    expect run_tool("line = 0", limit_then_flip_log.replace("weld_door,11", "weld_door,0"))
      == CommandResult { stdout: events_header + flip_row.replace("weld_door,11", "weld_door,0") }
  })
}

test "a spreadsheet's log is read, and a program's name is safe to show" with scenarios {
  with_arm(uniform_arm, () => {
    log = limit_then_flip_log.replace("weld_door", "\"a,\u{1b}b\"").replace("\n", "\r\n")
    expect run_tool("joint = 5", "\u{feff}{log}")
      == CommandResult { stdout: events_header + flip_row.replace("weld_door", "\"a,\u{fffd}b\"") }
  })
}

test "a quoted cell that closes on its own line can have commas and quotes" with scenarios {
  program = `"weld, ""left"""`
  log = columns_with_note
    + "0,0,0,0,170000,20000,0,{program},1,\"nozzle 5/8\"\"\"\n"
    + "1000,0,0,0,190000,20000,0,weld,2,\"\"\n"
  with_arm(example_arm, () => {
    expect run_tool(`kind = "limit"`, log) == CommandResult {
      stdout: events_header
        + "log.csv,750,4,limit,upper,enter,0,{program},1,0,0,0,185000,20000,0\n",
    }
  })
}
