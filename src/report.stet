// Writes events and stays as rows of CSV, without line endings.
import csv
import printf
import ./events { Event }
import ./record { Mode, Record }
import ./stays { Stay }

pub table header(mode: Mode) -> Str {
  :events => "log,time,joint,kind,side,direction,margin,program,line,j1,j2,j3,j4,j5,j6"
  :stays  => "log,time,joint,kind,side,margin,program,line,start,end,duration,visits,open,j1,j2,j3,j4,j5,j6"
}

pub fn row(log: Str, record: Record) -> Text {
  (cells, pose) = match record {
    :event(event) => (event_cells(log, event), event.pose)
    :stay(stay) => (stay_cells(log, stay), stay.pose)
  }

  var writer = csv.Writer.for_programs(',', line_ending: :lf)
  writer.write_row(cells + pose.rounded().map(angle => "{angle}"))
  writer.take_text().trim_suffix("\n")
}

// The cells from `log` to `line`, in the header's order.
fn event_cells(log: Str, event: Event) -> List<Text> {
  claim result.size == 9
  claim parsed_int(result[2]) == event.threshold.joint
  claim result[3] == event.threshold.kind.name and result[4] == event.threshold.side.name
  claim result[5] == event.direction.name
  claim parsed_int(result[6]) == event.threshold.margin

  // A blank program or line stays blank, and can't be taken for a real one.
  claim if event.program is none { result[7] == "" }
  claim if event.line is some(line) { parsed_int(result[8]) == line } else { result[8] == "" }

  threshold = event.threshold
  [
    printf.replace_control_chars(log),
    "{event.time}",
    "{threshold.joint}",
    threshold.kind.name,
    threshold.side.name,
    event.direction.name,
    "{threshold.margin}",
    program_cell(event.program),
    line_cell(event.line),
  ]
}

// The cells from `log` to `open`, in the header's order.
fn stay_cells(log: Str, stay: Stay) -> List<Text> {
  claim result.size == 13
  claim parsed_int(result[2]) == stay.zone.joint
  claim result[3] == stay.zone.kind.name and result[4] == stay.side.name
  claim parsed_int(result[5]) == stay.span.margin
  claim if stay.program is none { result[6] == "" }
  claim if stay.line is some(line) { parsed_int(result[7]) == line } else { result[7] == "" }
  claim parsed_int(result[11]) == stay.visits and result[12] == stay.open.word

  [
    printf.replace_control_chars(log),
    "{stay.span.time}",
    "{stay.zone.joint}",
    stay.zone.kind.name,
    stay.side.name,
    "{stay.span.margin}",
    program_cell(stay.program),
    line_cell(stay.line),
    "{stay.span.start}",
    "{stay.span.end}",
    "{stay.duration()}",
    "{stay.visits}",
    stay.open.word,
  ]
}

fn program_cell(program: Text?) -> Text { printf.replace_control_chars(program else "") }

fn line_cell(line: Int?) -> Text {
  if line is some(number) { "{number}" } else { "" }
}
