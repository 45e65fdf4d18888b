// limit-events --arm FILE --filters FILE LOG...
import cli
import io
import json
import system
import ./arm { Arm }
import ./events { Event, Scanner }
import ./logs
import ./report
import ./selection { Saved }

// Prints the limit, warning and wrist-flip events in joint logs that a saved filter picks.
data Options {
  arm: cli.File,      // the arm's soft limits, warning margins and flip band, as JSON
  filters: cli.File,  // the saved filters, one on each line
  logs: Logs,         // the logs, as CSV, or - for standard input
}

type Logs = List<cli.FileOrDash> where it.size > 0

Options is cli.Cli { arm as "-a --arm", filters as "-f --filters", logs as "LOG" }

// The ways that a run can stop early. Each one holds the message for the user.
type Failure = undecided(Text) | bad_input(Text)

// An event is printed only if the filters pick it.
claim before print_event(_, event) { last selection.picks(event: event) returned true }

// A filter that can't decide stops the run: nothing more is read, asked or printed.
claim before logs.Reader.add_line(_, _) { selection.picks never failed }
claim before selection.picks(_, _) { selection.picks never failed }
claim never uses Console except [print_header, print_event, cli.read, cli.report]

fn print_header() { Console.print(report.header) }

fn print_event(log: Str, event: Event) { Console.print(report.row(log, event)) }

fn read_arm(file: cli.File) -> Arm {
  Arm.read(io.read(file.path())) catch json.Error(e) {
    fail Failure.bad_input("{file.text()}: {e}")
  }
}

fn read_filters(file: cli.File) -> List<Saved> {
  selection.parse(io.read_text(file.path())) catch selection.Invalid(e) {
    fail Failure.bad_input("{file.text()}:{e.line}: {e.message}")
  }
}

// Calls `handle` with each of a log's events, as soon as it's found.
fn each_event<E>(log: cli.FileOrDash, arm: Arm, handle: fn(Event) fails E) {
  var reader = logs.Reader.new(), scanner: Scanner? = none
  io.reader_or_stdin(log.path()).each_line(line => {
    sample = reader.add_line(line) else return
    if edit scanner is some(started) {
      for event in started.advance(sample) { handle(event) }
    } else {
      scanner = Scanner.new(arm, sample)
    }
  })

  reader.finish()
}

fn run(options: Options) {
  claim after selection.picks(_, event) returned true { print_event(event: event) called }
  claim every selection.picks(_, _) failed undecided {
    fails Failure(:undecided(message)) and message.ends_with("{undecided.obstacle}")
  }

  arm = read_arm(options.arm)
  saved = read_filters(options.filters)
  print_header()
  for log in options.logs {
    each_event(log, arm, event => {
      is_picked = selection.picks(saved, event) catch e {
        what = "the {event.threshold.kind.name} event of joint {event.threshold.joint} at time {event.time} in {log.text()}"
        fail Failure.undecided(
          "{options.filters.text()}:{e.line}: this filter can't decide {what}: {e.obstacle}"
        )
      }

      if is_picked { print_event(log.text(), event) }
    }) catch logs.Damage(e) {
      fail Failure.bad_input("{log.text()}:{e.line}: {e.message}")
    }
  }
}

// Prints the message on standard error, with any control characters escaped, and returns the code.
fn report_error(exit_code: u8, message: Str) -> u8 {
  io.report(exit_code, "limit-events: {system.unquoted_line(message)}")
}

fn main() -> u8 {
  claim if selection.picks failed _ { result == 1 }
  claim after run(_) failed Failure(:undecided(message)) { report_error(1, message) called }

  options = cli.read<Options>("limit-events", reject_repeats: true) catch e { return cli.report(e) }
  run(options) catch e {
    return match e {
      Failure(:undecided(message)) => report_error(1, message)
      Failure(:bad_input(message)) => report_error(2, message)
      io.Error(problem) => report_error(2, problem.unquoted())
    }
  }

  0
}
