// Files that are missing or damaged, which must never pass for a run with nothing to report.
import server/scenarios { CommandResult, run_command, write_file }
import ../main { with_arm }
import ./helpers {
  columns, columns_with_note, events_header, example_arm, flip_row, limit_then_flip_log, refusal,
  run_piped, run_stays, run_tool, stays_header, uniform_arm, write_valid_files,
}

// Any file

test "bad input stops the run, and the message says where it is" with scenarios {
  with_arm(uniform_arm, () => {
    expect run_tool("true", limit_then_flip_log, "b.csv")
      == refusal("b.csv: no such file or folder", events_header)
    expect run_piped("true", "") == refusal("-:1: there's no header row", events_header)
    expect run_tool("\njoint =", limit_then_flip_log)
      == refusal("saved:2: expected a name or a value at byte 7")
    expect run_tool(concat(["# ", [u8(0xff)]]), limit_then_flip_log)
      == refusal("saved: it isn't UTF-8 text")
    expect run_tool("joint = 5", limit_then_flip_log + "9000,0,x,0,0,0,0,park,2\n")
      == refusal("log.csv:5: j2: must be a whole number", events_header + flip_row)

    write_file("arm.json", uniform_arm.replace("3000", "0"))
    expect run_tool("true", limit_then_flip_log)
      == refusal(`arm.json: "flip_band": must be at least 1`)
  })
}

test "a file that's missing or cut short stops the run, even with good logs after it"
    with scenarios {
  with_arm(uniform_arm, () => {
    write_valid_files()
    expect run_command("-a gone -f all log.csv") == refusal("gone: no such file or folder")
    expect run_command("-a arm.json -f gone log.csv") == refusal("gone: no such file or folder")

    write_file("cut.csv", columns + "0,0,0,0,0,0,0,\"weld")
    expect run_tool("joint = 5", limit_then_flip_log, "log.csv cut.csv log.csv") == refusal(
      "cut.csv:2: a quote isn't closed, and this line has no line ending, so the log may have been "
        + "cut short",
      events_header + flip_row,
    )

    write_file("cut.csv", columns + "0,0,0,0,0,0,0,\"weld\n")
    expect run_tool("joint = 5", limit_then_flip_log, "log.csv cut.csv log.csv")
      == refusal("cut.csv:2: a quote isn't closed", events_header + flip_row)
  })
}

test "an arm is refused if a joint's two warnings meet" with scenarios {
  arm = example_arm.replace(`"max": 120000, "margin": 5000`, `"max": 120000, "margin": 120000`)
  with_arm(arm, () => {
    expect run_tool("true", limit_then_flip_log)
      == refusal(`arm.json: "j5": the margins leave no room between min and max`)
  })
}

// Changes one byte of a valid file, or truncates the file there.
test "a damaged file is either read or refused with a message" (position: u16, new_byte: u8?)
    with scenarios {
  (name, text) = each(("arm.json", uniform_arm), ("log.csv", limit_then_flip_log[..]))
  var damaged = copy text.bytes
  index = Int(position) % damaged.size
  if new_byte is some(byte) { damaged[index] = byte } else { damaged.truncate(index) }
  with_arm(uniform_arm, () => {
    write_valid_files()
    write_file(name, damaged)
    outcome = run_command("-a arm.json -f all log.csv")
    if not outcome.stderr.is_empty() or outcome.exit_code != 0 {
      expect outcome.exit_code == 2 and outcome.stderr.starts_with("limit-events: {name}:")
    }
  })
}

test "only the stays that were final are printed from a damaged log" with scenarios {
  log = columns
    + "0,160000,134000,0,0,50000,0,weld,1\n"
    + "1000,168000,134000,0,0,50000,0,weld,2\n"
    + "2000,160000,134000,0,0,50000,0,weld,3\n"
    + "3000,160000,134000,0,0,50000,0,weld,4\n"
    + "4000,160000,134000,151000,0,50000,0,weld,5\n"
    + "4100,160000,134000,149000,0,50000,0,weld,6\n"
    + "4200,160000,oops,0,0,50000,0,weld,7\n"
  with_arm(example_arm, () => {
    expect run_stays("true", log, "--merge 500 log.csv") == refusal(
      "log.csv:8: j2: must be a whole number",
      stays_header
        + "log.csv,1000,1,warning,upper,2000,weld,2,625,1375,750,1,none,168000,134000,0,0,50000,0\n",
    )
  })
}

// Logs that are cut short

test "a log with no samples is refused, though one sample is enough" with scenarios {
  log = columns + "0,0,0,0,176000,50000,0,weld,1\n"
  with_arm(example_arm, () => {
    write_file("b.csv", columns + "\n")
    expect run_stays("true", log, "log.csv b.csv log.csv") == refusal(
      "b.csv:2: the log has no samples",
      stays_header + "log.csv,0,4,warning,upper,9000,weld,1,0,0,0,1,both,0,0,0,176000,50000,0\n",
    )
    expect run_tool("true", log) == CommandResult { stdout: events_header }
    expect run_tool("true", columns) == refusal("log.csv:1: the log has no samples", events_header)
    expect run_stays("true", columns) == refusal("log.csv:1: the log has no samples", stays_header)
  })
}

// The whole row would end in 171000, with joint 4 still past its limit.
test "a log that ends in the middle of an angle is refused" with scenarios {
  log = "program,line,time,j1,j2,j3,j5,j6,j4\n"
    + "weld,1,0,0,0,0,9000,0,172000\n"
    + "weld,2,1000,0,0,0,9000,0,17"
  with_arm(uniform_arm, () => {
    expect run_tool("true", log) == refusal(
      "log.csv:3: this line has no line ending, so the log may have been cut short",
      events_header,
    )
  })
}

test "a last row with no line ending makes no event, though it has all its cells" with scenarios {
  log = columns
    + "0,0,0,0,170000,50000,0,weld,1\n"
    + "1000,0,0,0,180000,50000,0,weld,2\n"
    + "2000,0,0,0,190000,50000,0,weld,3"
  with_arm(example_arm, () => {
    expect run_tool("true", log) == refusal(
      "log.csv:4: this line has no line ending, so the log may have been cut short",
      events_header + "log.csv,500,4,warning,upper,enter,10000,weld,1,0,0,0,175000,50000,0\n",
    )
  })
}

// The last event is right at the last sample, so it shows every cell of that row but the note.
const intact_lines: List<Text> = [
  "time,j1,j2,j3,j4,j5,j6,program,line,note",
  "1,11,22,33,172000,9000,66,weld,10,ok",
  "1000,12,23,34,171000,8000,67,weld,11,ok",
  "20000,13,24,35,165000,3000,68,park,12,ok",
]

test "a log that's cut anywhere gives only the whole log's events, and is refused if it's mid-line"
    with scenarios {
  // Each column takes a turn at being the last.
  (first, ending) = (each(0..10), each("\n", "\r\n"))
  var log = ""
  for line in intact_lines {
    cells = line.split(',').list()
    log.add((cells[first..] + cells[..first]).join(",") + ending)
  }

  with_arm(uniform_arm, () => {
    whole = run_piped("true", log)
    expect whole.exit_code == 0 and whole.stdout.lines().size == 3
    for size in 0..log.size {
      outcome = run_piped("true", log[..size])
      expect whole.stdout.starts_with(outcome.stdout)
      is_whole = log[..size].ends_with("\n") and log[..size].lines().size > 1
      expect outcome.exit_code == if is_whole { 0 } else { 2 }
    }
  })
}

// Quotes that aren't closed

test "two stray quotes can't hide the rows between them" with scenarios {
  log = columns_with_note
    + "0,0,0,0,170000,20000,0,weld,1,\"check torch\n"
    + "1000,0,0,0,190000,20000,0,weld,2,\n"
    + "2000,0,0,0,170000,20000,0,weld,3,nozzle 5/8\"\n"
    + "3000,0,0,0,170000,20000,0,weld,4,\n"
  with_arm(example_arm, () => {
    expect run_tool("true", log) == refusal("log.csv:2: a quote isn't closed", events_header)
  })
}

test "only the events before a line that ends inside a quote are printed" with scenarios {
  log = columns
    + "0,0,0,0,170000,20000,0,weld,1\n"
    + "1000,0,0,0,180000,20000,0,weld,2\n"
    + "2000,0,0,0,190000,20000,0,\"weld\ndoor\",3\n"
    + "3000,0,0,0,170000,20000,0,weld,4\n"
  with_arm(example_arm, () => {
    expect run_tool("true", log.replace("\n", "\r\n")) == refusal(
      "log.csv:4: a quote isn't closed",
      events_header + "log.csv,500,4,warning,upper,enter,10000,weld,1,0,0,0,175000,20000,0\n",
    )
  })
}

test "a cell can't have a line break, in any column of any line" with scenarios {
  (broken, column) = (each(0..4), each(0..10))
  var before = "", log = ""
  for index, line in intact_lines {
    var cells = line.split(',').map(cell => Text(cell))
    if index == broken {
      before = log
      cells[column] = "\"{cells[column]}\n\""
    }

    log.add(cells.join(",") + "\n")
  }

  with_arm(uniform_arm, () => {
    printed = run_piped("true", before).stdout
    expect run_piped("true", log) == refusal("-:{broken + 1}: a quote isn't closed", printed)
  })
}

// Zero bytes and lone CRs

// The zeros cover a sample at 190000.
test "a block of zero bytes can't hide a log's rows" with scenarios {
  log = columns
    + "0,0,0,0,170000,50000,0,weld,1\n"
    + "10000,0,0,0,180000,50000,0,weld,2\n"
    + "20000,0,0,0,170000,50000,0,we{"\0".repeat(34)}ld,4\n"
    + "40000,0,0,0,170000,50000,0,weld,5\n"
  with_arm(example_arm, () => {
    expect run_tool("true", log) == refusal(
      "log.csv:4: this line has a zero byte",
      events_header + "log.csv,5000,4,warning,upper,enter,10000,weld,1,0,0,0,175000,50000,0\n",
    )
  })
}

const close_call_log = columns
  + "0,0,0,0,166500,50000,0,weld,1\n"
  + "10000,0,0,0,183500,50000,0,weld,2\n"
  + "20000,0,0,0,166500,50000,0,weld,3\n"

// The zeros join two comments, and cover `margin < 2000`.
test "a block of zero bytes can't hide a filter" with scenarios {
  filters = "# On a limit\nkind = \"limit\"\n# Close {"\0".repeat(27)}wrist\nkind = \"flip\"\n"
  with_arm(example_arm, () => {
    expect run_stays(filters, close_call_log) == refusal("saved:3: this line has a zero byte")
  })
}

test "lone CRs between two stray quotes can't hide a row" with scenarios {
  log = columns
    + "0,0,0,0,0,50000,0,\"weld,1\r"
    + "10000,0,0,0,190000,50000,0,weld,2\r"
    + "20000,0,0,0,0,50000,0,weld\",3\n"
  with_arm(example_arm, () => {
    expect run_stays(`kind = "limit"`, log)
      == refusal("log.csv:2: a CR isn't followed by an LF", stays_header)
  })
}

// These have quotes, an ignored column, comments, blank lines and letters of two bytes.
const all_syntax_log = "time,j1,j2,j3,j4,j5,j6,program,line,\"Größe\"\r\n"
  + "0,0,0,0,160000,9000,0,\"tür, left\",1,ok\n"
  + "\n"
  + "1000,0,0,0,175000,9000,0,tür,2,\"\"\r\n"
  + "2000,0,0,0,160000,9000,0,park,3,ok\n"

const all_syntax_filters = "# Für die Tür\nprogram = \"tür\"\r\n\n  # Others\njoint = 4\n# End"

// Returns the whole lines before this byte, and the number of the line that it's in.
fn lines_before(text: Str, at: Int) -> (List<u8>, Int) {
  size = text.bytes[..at].find_last('\n').map(ending => ending + 1) else 0
  (text.bytes[..size], text.bytes[..at].count(byte => byte == '\n') + 1)
}

test "a file is refused at its first zero byte, wherever a block of them lies" with scenarios {
  (name, text) = each(("log.csv", all_syntax_log[..]), ("all", all_syntax_filters))
  size = each(1, 2, 36, 4096)
  with_arm(uniform_arm, () => {
    write_valid_files()
    write_file(name, text)
    expect run_command("-a arm.json -f all log.csv").exit_code == 0
    for start in 0..=text.size {
      (before, line) = lines_before(text, start)
      write_file(name, before)
      printed = if name == "all" { "" } else { run_command("-a arm.json -f all log.csv").stdout }

      rest = text.bytes[min(start + size, text.size)..]
      write_file(name, concat([text.bytes[..start], List.filled(size, u8(0)), rest]))
      expect run_command("-a arm.json -f all log.csv")
        == refusal("{name}:{line}: this line has a zero byte", printed)
    }
  })
}

test "a log is refused at a lone CR, wherever it is" with scenarios {
  with_arm(uniform_arm, () => {
    for at in 0..=all_syntax_log.size {
      if all_syntax_log.get(at) == '\n' { continue }
      (before, line) = lines_before(all_syntax_log, at)
      log = concat([all_syntax_log.bytes[..at], "\r", all_syntax_log.bytes[at..]])
      expect run_piped("true", log)
        == refusal("-:{line}: a CR isn't followed by an LF", run_piped("true", before).stdout)
    }
  })
}
