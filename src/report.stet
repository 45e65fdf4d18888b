// Writes events as rows of CSV, without line endings.
import csv
import printf
import ./events { Event }

pub const header = "log,time,joint,kind,side,direction,margin,program,line,j1,j2,j3,j4,j5,j6"

pub fn row(log: Str, event: Event) -> Text {
  threshold = event.threshold
  cells: List<Text> = [
    printf.replace_control_chars(log),
    "{event.time}",
    "{threshold.joint}",
    threshold.kind.name,
    threshold.side.name,
    event.direction.name,
    "{threshold.margin}",
    printf.replace_control_chars(event.program else ""),
    if event.line is some(line) { "{line}" } else { "" },
  ]

  var writer = csv.Writer.for_programs(',', line_ending: :lf)
  writer.write_row(cells + event.pose.rounded().map(angle => "{angle}"))
  writer.take_text().trim_suffix("\n")
}
