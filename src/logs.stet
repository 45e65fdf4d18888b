// Reads a log's samples a line at a time, so that a log of any length can be scanned.
import csv
import ./crossing { Angle }
import ./samples { Sample }

// A row's size includes its line ending.
pub const max_row_bytes = 1 << 20

const open_quote = "a quote isn't closed"
const cut_short = "this line has no line ending, so the log may have been cut short"

// Columns are found by name, and any others are ignored.
data Row {
  time: Int,
  j1: Angle,
  j2: Angle,
  j3: Angle,
  j4: Angle,
  j5: Angle,
  j6: Angle,
  program: Text?,
  line: Int?,
}

Row is csv.Csv

// `line` counts the lines of the log file, from 1.
pub data Damage { line: Int, message: Text }

pub unique type Reader { rows: csv.LineReader, last_time: Int? = none }
  claim @rows.is_strict()

pub fn Reader.new() -> Reader {
  claim not result.rows.is_mid_row() and not result.has_sample()

  Reader { rows: csv.named_line_reader_with(csv.Options { max_row_bytes }) }
}

// Takes a line with its ending, and returns its sample. The header and blank lines have none. Each
// sample is later than the one before.
pub fn Reader.add_line(edit self, line: [u8]) -> Sample? {
  // No line is held over to be part of the next one's row, so a sample is read from its line alone.
  claim if succeeds { not @rows.is_mid_row() }
  claim if succeeds and result is not none and not (old @rows).is_mid_row() {
    @rows.raw_lines() == line
  }

  claim if succeeds { not line.has(0) }
  claim if succeeds {
    every at, byte in line { byte != '\r' or line.get(at + 1) == '\n' }
  }

  claim if succeeds {
    @has_sample() == ((old self).has_sample() or result is not none)
  }

  // The CSV reader gets even a damaged line first, since the checks need its number from there, and
  // whether it's valid CSV. No row is used until they've passed.
  had_header = @has_header()
  outcome = @rows.add_line(line)
  @check_line(line, outcome)

  if outcome is :row { return @sample() }
  if not had_header and @has_header() { @check_header() }
  none
}

// Fails if the line that the CSV reader has just taken is damaged. One with several faults gets the
// message of the first that's checked here, so changing the order changes what users see.
fn Reader.check_line(self, line: [u8], outcome: csv.LineResult) {
  // A power cut can leave a block of zeros that runs from a cell of one row into a later row's.
  if line.has(0) { fail @damage("this line has a zero byte") }

  // CSV allows one in quotes, but then two stray quotes would hide rows that end in CR alone.
  if line.find('\r') is some(at) and line[at..] != "\r\n" {
    fail @damage("a CR isn't followed by an LF")
  }

  // The CSV reader only judges a row that has ended, so a quote that's still open hides these
  // faults.
  if outcome is :invalid(kind) {
    fail Damage { line: @rows.error_line(), message: "{kind.message()}" }
  }

  // CSV lets a quoted cell run on, but then two stray quotes would hide the rows between them.
  has_ending = line.ends_with("\n")
  if @rows.is_mid_row() {
    fail @damage(if has_ending { open_quote } else { "{open_quote}, and {cut_short}" })
  }

  // The start of a number is a number too, so only its ending shows that a row is whole.
  if not has_ending { fail @damage(cut_short) }
}

// Fails if the log has no samples.
pub fn Reader.finish(self) {
  claim succeeds == (@has_header() and @has_sample())

  if not @has_header() { fail Damage { line: 1, message: "there's no header row" } }
  if not @has_sample() { fail @damage("the log has no samples") }
}

fn Reader.damage(self, message: Str) -> Damage { Damage { line: @rows.line, message } }

fn Reader.has_sample(self) -> Bool { @last_time is not none }

fn Reader.has_header(self) -> Bool { not @rows.names.is_empty() }

fn Reader.check_header(self) {
  for name in csv.column_names<Row>() {
    if not @rows.names.has(name) { fail @damage("the header has no column named {name}") }
  }
}

fn Reader.sample(edit self) -> Sample {
  Row { time, j1, j2, j3, j4, j5, j6, program, line } = @rows.decode<Row>() catch e {
    fail Damage { line: e.line, message: "{e.column}: {e.message}" }
  }

  if @last_time is some(last) and time <= last {
    fail @damage("time {time} isn't later than the previous sample's, {last}")
  }

  @last_time = time
  Sample { time, angles: [j1, j2, j3, j4, j5, j6], program, line }
}
