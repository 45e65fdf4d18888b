// The options, the logs that they name, and the output.
import server/scenarios { CommandResult, run_command, start_command, write_file }
import ../main { with_arm }
import ./helpers {
  events_header, flip_row, limit_then_flip_log, run_stays, run_tool, uniform_arm, write_valid_files,
}

test "the command line needs an arm, filters and a log" with scenarios {
  with_arm(uniform_arm, () => {
    write_valid_files()
    expect run_command(
      each("-a arm.json -f all", "-a arm.json log.csv", "-f all log.csv")
    ).exit_code == 2
    expect run_command("--help").stdout.contains("usage")
  })
}

test "a second file of filters is refused, so that the first isn't silently dropped"
    with scenarios {
  with_arm(uniform_arm, () => {
    write_valid_files()
    expect run_tool("true", limit_then_flip_log, "-f all log.csv").exit_code == 2
  })
}

test "--merge needs --stays, and a whole number up to an hour" with scenarios {
  with_arm(uniform_arm, () => {
    for options in ["--merge 1000", "--merge 0"] {
      outcome = run_tool("true", limit_then_flip_log, "{options} log.csv")
      expect outcome.exit_code == 2 and outcome.stdout == ""
      expect outcome.stderr.contains("--merge needs --stays")
    }

    for value in ["-1", "3600000001", "1.5", "1e3", "1ms", "", "99999999999999999999"] {
      outcome = run_stays("true", limit_then_flip_log, "--merge={value} log.csv")
      expect outcome.exit_code == 2 and outcome.stdout == "" and outcome.stderr.contains("--merge")
    }
  })
}

test "each log is scanned by itself, and - is standard input" with scenarios {
  with_arm(uniform_arm, () => {
    expect run_tool("joint = 5", limit_then_flip_log, "log.csv -", input: limit_then_flip_log)
      == CommandResult { stdout: events_header + flip_row + flip_row.replace("log.csv", "-") }
  })
}

test "a log's name is safe to show" with scenarios {
  with_arm(uniform_arm, () => {
    write_file("a\u{1b},b.csv", limit_then_flip_log)
    expect run_tool("joint = 5", "", "a\u{1b},b.csv") == CommandResult {
      stdout: events_header + flip_row.replace("log.csv", "\"a\u{fffd},b.csv\""),
    }
  })
}

test "a reader that goes away ends the tool with 141" with scenarios {
  with_arm(uniform_arm, () => {
    write_valid_files()
    process = start_command("-a arm.json -f all log.csv")
    process.close_output()
    expect process.wait_for_exit(1m) == 141
  })
}
