# limit-events

This tool tells a robot cell engineer whether a program took an arm too close to a soft limit, or took
its wrist too close to a flip. It reads logs of the arm's six joint angles, and follows each joint along
the straight line from one sample to the next, so it also finds what happened between samples. It prints
only what your saved filters pick.

It can report in two ways. With `--stays`, it prints a row for each *stay*, which is a stretch of time that
a joint spent near or past a limit, or that the wrist spent near a flip. Use those to sign off a program.
Without `--stays`, it prints a row for each [*event*](#events), which is a moment when a joint crossed a
limit or its warning, or the fifth joint entered the flip band around zero.

Angles are whole thousandths of a degree, and times are whole microseconds.

## Signing off a program
You need [three files](#the-files): the arm's limits, a log of the program's run, and filters that say what
would be too close. [example/](example) has one of each, and these are the filters in
[example/close_calls.txt](example/close_calls.txt):

    kind = "limit"
    kind = "warning" and margin < 2000
    kind = "flip" and (margin < 1000 or duration > 100000)

Build the tool and run it. `--merge 50000` makes one stay of visits that are at most 50 ms apart, so that
encoder noise doesn't fill the report.

    stet build
    tmp/main --stays --merge 50000 --arm example/arm.json --filters example/close_calls.txt example/log.csv

It prints these rows:

    log,time,joint,kind,side,margin,program,line,start,end,duration,visits,open,j1,j2,j3,j4,j5,j6
    example/log.csv,200000,4,limit,upper,-3000,weld_door,12,166666+2/3,300000,133334,1,none,26000,-31000,46000,188000,8000,90000
    example/log.csv,200000,4,warning,upper,-3000,weld_door,12,55555+5/9,376923+1/13,321368,1,none,26000,-31000,46000,188000,8000,90000
    example/log.csv,450000,5,flip,upper,0,park,1,412500,487500,75000,1,none,33500,-33500,48500,166000,0,90000

So joint 4 went 3 degrees past its upper limit at line 12 of `weld_door`, and was on or past it for
133 ms. The wrist went right through zero at line 1 of `park`.

**A program passes if the exit code is 0 and only the header is printed.** Before you rely on a pass, read
[how a run can pass though a joint came too close](#how-a-run-can-pass-though-a-joint-came-too-close).

You can name as many of one arm's logs as you like, or `-` for standard input. The exit code is
0 if they were all scanned, 1 if a filter couldn't decide an event or a stay, and 2 for bad input or
options. It's 101 if the output couldn't be written, or 141 if its pipe was closed. A run that stops early
has printed only the events, or the finished stays, up to that point.

### One program in a log of many
Add `(program = "weld" or changes > 0)` to each filter, as in

    (program = "weld" or changes > 0) and margin < 2000

That picks every stay in which a joint had less than 2000 of room while `weld` ran, whatever `--merge` is.

A row that runs across a change may be another program's, even at a change between two other
programs. To see how close a run of `weld` came, cut its samples out into a log of their own, with the
sample after them, and run that with just `margin < 2000`.

## How a run can pass though a joint came too close
In each of these cases, the tool can print only the header and exit with 0.

The log may not show it:
- **A long gap between samples counts as a straight line.** Whatever the arm really did in the gap isn't
  seen, and no gap is too long to be accepted.
- **Each log is scanned by itself.** A crossing between one log's last sample and the next one's first
  isn't found. If a run is split over several logs, join them into one first.
- **A log may not hold the whole run.** One that's cut at the end of a line can't be told from a whole one.
  A stay that's open at a log's start or end may have been longer, or closer, than the log shows.

The filters may not pick it:
- **A filter can't see more room than the arm's warning covers.** If a joint's `margin` in the arm's file
  is 1000, it has no stay if it turns back 1500 from a limit, so `margin < 2000` picks nothing. With a
  `margin` of 0, it has none until it reaches the limit. The same goes for the wrist and `flip_band`.
- **`program = "weld"` alone isn't enough.** A visit is never cut in two, so its stay can run across a
  change of program, and it has just one `program`, that of its worst moment. Use
  [the filter above](#one-program-in-a-log-of-many).
- **`--merge` can hide a visit from a filter on `line` or `time`.** A merged stay has only the line and the
  time of its worst moment. If a visit at line 12 merges with a closer one at line 13, `line = 12` misses it.
- **A filter that can't match picks nothing,** as `program = "weld"` does in a log of `Weld`. A blank
  program matches `program = null`, and never `program = ""`. A file with no filters picks nothing either.
- **A file of filters that's cut short isn't noticed,** if what's left can be read. It may have lost whole
  filters, or `margin < 2000` may have become `margin < 20`.

Without `--stays`, there may be no event for it:
- **An event is a crossing.** A joint that's already past a limit or a warning, or inside the flip
  band, when a log begins has no `enter` event for it. If it stays there for the whole log, it isn't
  reported at all. Likewise, if it stays there all through one program, that program has no event for it.
- **An event's `margin` isn't how close the joint came.** It's the room that was left at the crossing, so
  `margin < 2000` misses a joint that crosses a warning of 10000 and turns back just short of the limit.

## The files
- **The arm** is JSON. It gives each joint's soft limits, and how far inside them its warnings are.
  A `margin` of 0 means no warnings. The flip band runs from `-flip_band` to `flip_band`.
- **A log** is CSV, with the columns `time`, `j1` to `j6`, `program` and `line`, in any order. Other
  columns are ignored. Times have to increase. `program` and `line` may be blank. Every line needs
  its line ending, even the last, or the log is refused as cut short. A row is one line, so a line
  that ends inside a quoted cell is refused too, and so is a CR that isn't followed by LF, even in
  quotes. A log needs at least one sample, and blank lines aren't samples. A row is at most 1 MiB with
  its ending.
- **The filters** are one to a line, and a line that begins with `#` is a comment. They can use
  `= != < <= > >=`, `in (…)`, `contains`, `starts_with`, `like`, `and`, `or`, `not` and parentheses.
  `contains`, `starts_with` and `like` ignore ASCII case. The filter `true` picks every event or stay.
  A number has at most 30 digits after the point, which keeps comparisons with times exact.
  The file is refused before any log is read if `=`, `!=`, `in` or `not in` compares `kind`, `side` or
  `direction` with a text that it never has, or `joint` with a number other than 1 to 6. Case matters,
  so that includes `kind = "Limit"`. With `--stays`, `open` is checked too.

A power cut can leave a block of zero bytes in place of rows or filters. So a log is refused at the first
line that has a zero byte, in any cell, and a file of filters that has one is refused even if it's in a
comment.

## Stays
Each limit and each warning has a *zone*: on it or past it. So a joint that's past its limit is in the
warning's zone too. The flip band is one zone, edges included. A *visit* is an unbroken stretch of
one log in a zone, even a touch, and each visit is a *stay*. With `--merge N`, visits to a zone that
are at most N microseconds apart are one stay. N is from 0 to 3600000000.

Visits never merge across a change of program, whatever N is. The program changes at a sample whose
`program` isn't exactly that of the sample before, and a blank is a program of its own. A visit belongs
to the run in which it starts, so one that starts exactly at a change is the new program's. `weld`,
`park` and `weld` again are three runs, and a change of `line` ends nothing. A visit that starts later
than a run's last sample never joins an earlier stay, even if it's over before the change.

Filters pick whole stays, after merging, and can test these fields. A stay has no `direction`.

| Field | Value |
|-|-|
| `margin` | The least room during the stay: the distance to that side's soft limit, negative past it, or for a flip, joint 5's distance from zero |
| `time` | The earliest moment with that room. `program`, `line` and the row's six angles are for that moment |
| `joint`, `kind`, `side` | As for an event. A flip's side is `"lower"` if joint 5 is below zero at `start`, and otherwise `"upper"` |
| `start`, `end` | The exact first and last moments, which are printed and compared as `time` is |
| `duration` | `end` minus `start`, rounded up to a whole microsecond |
| `visits` | How many visits were merged |
| `open` | `"start"`, `"end"`, `"both"` or `"none"`: whether the stay includes the log's first sample, its last, both or neither |
| `changes` | How many changes of program are later than `start` and no later than `end`. It isn't printed, and events don't have it |

A log's rows are in order of `end`, then of joint, then limit, warning and flip, then lower and upper.
Each is printed as soon as no later sample could change it or put a row ahead of it, so memory doesn't
grow with the log. A stay that a change of program has ended doesn't wait for `--merge` to run out.

## Events
Without `--stays`, the tool prints the moments when a joint crossed a limit, a warning or an edge of the
flip band. The command

    tmp/main --arm example/arm.json --filters example/filters.txt example/log.csv

prints these rows:

    log,time,joint,kind,side,direction,margin,program,line,j1,j2,j3,j4,j5,j6
    example/log.csv,166666+2/3,4,limit,upper,enter,0,weld_door,11,25000,-30667,45667,185000,8667,90000
    example/log.csv,300000,4,limit,upper,leave,0,weld_door,13,29000,-32000,47000,185000,6000,90000
    example/log.csv,412500,5,flip,upper,enter,3000,park,1,32375,-33125,48125,170500,3000,90000

Filters can test these fields.

| Field | Value |
|-|-|
| `time` | The exact moment. It's printed as whole microseconds plus a fraction, and a filter compares it with a whole or decimal number |
| `joint` | 1 to 6 |
| `kind` | `"limit"`, `"warning"` or `"flip"` |
| `side` | `"lower"` or `"upper"`: which limit, warning or edge of the band |
| `direction` | `"enter"` on reaching it from the safe side, or `"leave"` on coming back from past it. A flip is always `"enter"` |
| `margin` | The room that's left: 0 at a limit, the warning margin at a warning, and `flip_band` at a flip |
| `program`, `line` | From the latest sample at or before that moment, or `null` if they're blank |

The output also has the log's name, and all six angles at that moment, rounded to a thousandth of a
degree. [NOTES.md](NOTES.md) has the edge cases of events, stays, filters and files.

## What's proved, and what's tested
The main rules are proved, for any arm and any samples. No crossing is missed or reported twice, and its
time is exact. Every moment that a joint spends in a zone lies in a stay, and the stay's `margin` is the
least room that the joint had during it. A row is printed only if a filter picks it, and the exit code
isn't 0 if a file is refused or a filter can't decide.

Most of the reading of the three files is only tested. So are the meaning of a filter's operators, a stay's
`duration` and some of its other fields, a row's six angles, and the writing of rows and messages.

The rest of this section gives the details. `stet prove --thorough` checks the proofs, and
`stet test --thorough --scripts` runs the tests.

The proofs start from what the libraries read from the three files, and end at the cells of a row.
They cover runs that don't panic. A *threshold* is a limit, a warning or an edge of the flip band. A
filter *can't decide* if its answer depends on a field that isn't there, or on values that can't be
compared.

### Proved of the events
These hold for any arm and any samples.
- An event's time lies between its two samples, and the straight line through them is exactly on the
  threshold then.
- The events are exactly those that this page and [NOTES.md](NOTES.md) describe. No `enter` or `leave`
  is missed, invented or reversed, even if a joint touches a limit, rests on it or starts on it.
- No crossing in a log is reported twice, even when a sample sits exactly on the threshold.
- A joint that wasn't past a threshold when the log began is never past it without an `enter` event.
- Each event has the right margin, program and line. The events between two samples are in order of
  time, and then of joint.

### Proved of the stays
These hold for any arm, any samples and any `--merge`, once a log has been read to its end.
- Every moment that a joint spends in a zone lies in exactly one stay for that zone. Two stays in one
  zone are more than `--merge` apart, or the later starts after the last sample of the run in which the
  earlier began. They never touch, so no visit is cut in two.
- Two visits with a change of program between them are never merged, and nor is one that started by a
  run's last sample with one that starts after it.
- A stay's `changes` is the count in [the table of stays](#stays). If it's 0, the stay's `program` is the
  one that ran at each of its moments. So the stay of any close call has the values that
  [the filter for one program](#one-program-in-a-log-of-many) asks for. That the filter then picks it is only
  tested.
- No moment of a stay has less room than its `margin`, even after merging. The joint really had that
  room at its `time`, and at no earlier moment of the stay.
- The stays are in [the order of rows](#stays).
- A stay goes to the filters at the first sample after its end where `--merge` has run out or the
  program changes, or else at the log's end. One that ran across a change may go sooner, but never while
  the joint is still in the zone.
- Without merging, a zone gets a new stay between two samples just when the joint reaches that
  threshold from the safe side, and the stay starts exactly on the threshold. Matching those starts
  with a whole log's `enter` events, one for one, is only tested.

### Proved of the filters
- Looking up a field in the tables above gives the event's or the stay's own value, and no other field
  is found. Handing that value to the filter is only tested.
- A time with a fraction is turned into a decimal without changing how it compares with any number of
  up to 30 places. The comparison itself is only tested.
- A filter with an impossible value, such as `kind = "limt"` or `joint in (4, 7)`, is never run. This
  covers tests for equality on `joint`, `kind`, `side`, `direction` and a stay's `open`. The check never
  refuses a value that the field can have. Its message is only tested.
- The filters pick an event or a stay when all of them can decide and at least one matches.
- If one can't decide, no more is read or printed, and the exit code is 1. The message points to a
  part of the filter that can't decide. If that part uses a missing field, the message names one, and
  it never calls a field missing that's there. For a part that looks inside a field, such as
  `joint.max = speed`, it names only `joint`.

### Proved of the command
- A line of a log that's accepted is never carried over into the next one's row, and a sample's row is
  just its own line. That only the header and blank lines give no sample is only tested.
- A log is refused if it has no samples. No line of a log is accepted that has a zero byte, or a CR that
  isn't followed by LF, and no file of filters that has a zero byte. The messages, and the lines that
  they name, are only tested.
- Each sample that's read is scanned, in one pass over its log, and the filters are asked about each
  event or stay. It's printed if they pick it, just once, and only then. A refused log's unfinished
  stays aren't printed.
- A row's cells have its event's or stay's own joint, kind, side, margin and line, and its `direction`,
  or its `visits` and `open`. A blank program or line stays blank.
- If a file can't be opened or is refused, the exit code is 2. For a row over 1 MiB, it's only proved
  not to be 0.
- Once the options are accepted, the exit code is only 0 if every log that was named has been read
  without a failure. That the reading goes on to a log's last line is only tested.

### Only tested
These jobs have tests, but no proofs:
- Reading the three files: which are refused apart from those above, and that each line, column, limit
  and filter is read as it's written. That includes refusing a log that's cut off in the middle of a line,
  the message for a quote that isn't closed, and refusing a filter's number with over 30 places.
- What the `filters` library's tests, `and`, `or` and `not` mean, and that a reason is always found for
  a filter that can't decide. Nested filters are compared with a model, and comparisons of times
  with big integers.
- The six angles of a row, which are worked out in floats.
- That a stay is no longer than it should be: it starts with its first visit, ends with its last, and
  has no gap longer than `--merge`.
- Working out a stay's `duration`, `side`, `visits`, `open` and `line`, and the `program` of one that runs
  across a change.
- That a stay which ran across a change goes to the filters as soon as the order of rows allows.
- Which options and values of `--merge` are refused, and that the exit code is then 2.
- Writing a row's times, duration, program and log name, quoting its cells and putting them under the
  right headings, and printing rows and messages in order.

The tests also compare the events and the stays with slow models, and logs of 300,000 and 100,000 samples
with Python's exact fractions.

### Checked in other ways
That memory doesn't grow with a log's length was measured by hand.

The tool checks as it runs that each sample is later than the one before. The log's reader refuses one that
isn't, and the scanner checks again. The command also checks again that a log had a sample.
