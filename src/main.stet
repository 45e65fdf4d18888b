// limit-events [--stays [--merge N]] --arm FILE --filters FILE LOG...
import cli
import io
import json
import streams
import system
import ./arm { Arm }
import ./events { Scanner }
import ./finder { Finder, Search }
import ./logs
import ./record { Mode, Record }
import ./report
import ./selection { Saved }
import ./stays { Merge, Tracker }

// Prints the limit, warning and wrist-flip events in joint logs that a saved filter picks.
data Options {
  arm: cli.File,      // the arm's soft limits, warning margins and flip band, as JSON
  filters: cli.File,  // the saved filters, one on each line
  stays: Bool,        // print stays instead of events: how close, where and for how long
  merge: Merge?,      // make one stay of visits that are at most N microseconds apart
  logs: Logs,         // the logs, as CSV, or - for standard input
} where stays or merge is none, "--merge needs --stays"

type Logs = List<cli.FileOrDash> where it.size > 0

Options is cli.Cli {
  arm as "-a --arm", filters as "-f --filters", merge as "--merge N", logs as "LOG"
}

// The ways that a run can stop early. Each one holds the message for the user.
type Failure = undecided(Text) | bad_input(Text)

// A record is printed only if the filters pick it.
claim before print_record(_, record) { last selection.picks(record: record) returned true }

// A filter that can't decide stops the run: nothing more is read, asked or printed.
claim before logs.Reader.add_line(_, _) { selection.picks never failed }
claim before selection.picks(_, _) { selection.picks never failed }
claim never uses Console except [print_header, print_record, cli.read, cli.report]

fn print_header(mode: Mode) { Console.print(report.header(mode)) }

fn print_record(log: Str, record: Record) { Console.print(report.row(log, record)) }

fn read_arm(file: cli.File) -> Arm {
  Arm.read(io.read(file.path())) catch json.Error(e) {
    fail Failure.bad_input("{file.text()}: {e}")
  }
}

fn read_filters(file: cli.File, mode: Mode) -> List<Saved> {
  contents = io.read(file.path())
  selection.parse(contents, mode) catch e {
    fail Failure.bad_input(match e {
      selection.Invalid(invalid) => "{file.text()}:{invalid.line}: {invalid.message}"
      selection.NotUtf8(_) => "{file.text()}: it isn't UTF-8 text"
    })
  }
}

fn print_picked(records: [Record], saved: [Saved], filters: cli.File, log: cli.FileOrDash) {
  // `run` makes these two claims of the whole run. They're repeated here because its proof needs
  // them: the prover can't follow this loop through the closure in `scan_log` without them.
  claim after selection.picks(_, record) returned true { print_record(record: record) called }
  claim every selection.picks(_, _) failed undecided {
    fails Failure(:undecided(message)) and message.ends_with("{undecided.obstacle}")
  }

  // The filters are asked about each record once, and each pick is printed once.
  claim if succeeds {
    every record in records { selection.picks(record: record) called }
  }

  claim if succeeds { selection.picks.calls.size == records.size }
  claim if succeeds {
    print_record.calls.size == selection.picks.calls.count(call => call.result == true)
  }

  for record in records {
    is_picked = selection.picks(saved, record) catch e {
      what = "{record.description()} in {log.text()}"
      fail Failure.undecided(
        "{filters.text()}:{e.line}: this filter can't decide {what}: {e.obstacle}"
      )
    }

    if is_picked { print_record(log.text(), record) }
  }
}

// Passes on each of a log's lines, with its ending if it has one.
fn each_line<E>(log: cli.FileOrDash, handle: fn([u8]) fails E) {
  var input = io.reader_or_stdin(log.path())
  var lines = streams.LineReader.new_fail_fast(logs.max_row_bytes)
  loop {
    has_line = lines.next(() => input.next()) catch streams.LineTooLong(e) {
      fail logs.Damage { line: e.number, message: "a row is too long" }
    }

    if not has_line { return }
    handle(lines.line_with_ending())
  }
}

// Prints each of a log's picked records, as soon as it's ready.
fn scan_log(log: cli.FileOrDash, search: Search, saved: [Saved], filters: cli.File) {
  claim if succeeds { selection.picks never failed }
  claim if each_line failed _ or io.Reader.next failed _ { fails }

  // A log only passes if it had a sample, since there's no finder to finish without one.
  claim if succeeds { Finder.finish.calls.size == 1 }

  // The stays that are left are printed at the log's end, and never if the log is refused.
  claim after Finder.finish(_) returned left { print_picked(records: left.records()) called }
  claim before Finder.finish(_) { each_line returned _ and logs.Reader.finish returned _ }

  var reader = logs.Reader.new(), finder: Finder? = none
  each_line(log, line => {
    // Each line is read, its sample is scanned, and the records are passed on once.
    claim logs.Reader.add_line(line: line) called
    claim after logs.Reader.add_line(_, _) returned some(sample) {
      if old finder is none {
        Finder.new(first: sample) called
      } else {
        Finder.advance(next: sample) called
      }
    }

    claim (finder is not none) == (old finder is not none or logs.Reader.add_line returned some(_))
    claim after Finder.advance(_, _) returned found {
      print_picked(records: found.records()) called
    }

    claim print_picked.calls.size <= 1

    // A finder that started again would forget what it had reported.
    claim if old finder is not none { Finder.new never called }

    sample = reader.add_line(line) else return
    if edit finder is some(started) {
      print_picked(started.advance(sample).records(), saved, filters, log)
    } else {
      finder = Finder.new(search, sample)
    }
  })

  reader.finish()
  started = finder else panic("the reader refuses a log with no samples")
  print_picked(started.finish().records(), saved, filters, log)
}

fn run(options: Options) {
  // Each pick is printed, and a filter that can't decide ends the run with its reason.
  claim after selection.picks(_, record) returned true { print_record(record: record) called }
  claim every selection.picks(_, _) failed undecided {
    fails Failure(:undecided(message)) and message.ends_with("{undecided.obstacle}")
  }

  // Every log is read to its end, with the arm and the filters that were read.
  claim if succeeds { logs.Reader.finish.calls.size == options.logs.size }
  claim if succeeds {
    every log in options.logs { each_line(log: log) returned _ }
  }

  claim before Scanner.new(scanned, _) { last Arm.read returned read and scanned == read }
  claim before Tracker.new(tracked, merge, _) {
    last Arm.read returned read and tracked == read and merge == (options.merge else 0)
  }

  claim before Finder.new(search, _) { (search.mode is :stays) == options.stays }
  claim before selection.parse(_, mode) { (mode is :stays) == options.stays }
  claim before selection.picks(asked, _) {
    last selection.parse returned read and identical(asked, read)
  }

  mode: Mode = if options.stays { :stays } else { :events }
  search = Search { arm: read_arm(options.arm), mode, merge: options.merge else 0 }
  saved = read_filters(options.filters, mode)
  print_header(mode)
  for log in options.logs {
    scan_log(log, search, saved, options.filters) catch logs.Damage(e) {
      fail Failure.bad_input("{log.text()}:{e.line}: {e.message}")
    }
  }
}

// Prints the message on standard error, with any control characters escaped, and returns the code.
fn report_error(exit_code: u8, message: Str) -> u8 {
  io.report(exit_code, "limit-events: {system.unquoted_line(message)}")
}

fn main() -> u8 {
  claim if selection.picks failed _ { result == 1 }

  // Apart from `--help`, an exit code of 0 means that the whole run was done.
  claim if result == 0 { run returned _ or cli.read failed _ }

  // Input that can't be read never passes for a log with nothing to report.
  claim if logs.Reader.add_line failed _ or logs.Reader.finish failed _ { result == 2 }
  claim if Arm.read failed _ or selection.parse failed _ { result == 2 }
  claim if io.read failed _ or io.reader_or_stdin failed _ { result == 2 }
  claim if io.Reader.next failed _ or each_line failed _ { result != 0 }
  claim after run(_) failed Failure(:undecided(message)) { report_error(1, message) called }

  options = cli.read<Options>("limit-events", reject_repeats: true) catch e { return cli.report(e) }
  run(options) catch e {
    return match e {
      Failure(:undecided(message)) => report_error(1, message)
      Failure(:bad_input(message)) => report_error(2, message)
      io.Error(problem) => report_error(2, problem.unquoted())
    }
  }

  0
}
