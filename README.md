# limit-events

Scans a robot arm's joint logs for the moments when a joint crossed a soft limit or its warning
margin, or the fifth joint entered the flip band around zero. It finds them between samples, by exact
linear interpolation, and prints those that a saved filter picks.

    stet build
    tmp/main --arm example/arm.json --filters example/filters.txt example/log.csv

prints

    log,time,joint,kind,side,direction,margin,program,line,j1,j2,j3,j4,j5,j6
    example/log.csv,166666+2/3,4,limit,upper,enter,0,weld_door,11,25000,-30667,45667,185000,8667,90000
    example/log.csv,300000,4,limit,upper,leave,0,weld_door,13,29000,-32000,47000,185000,6000,90000
    example/log.csv,412500,5,flip,upper,enter,3000,park,1,32375,-33125,48125,170500,3000,90000

Name as many of one arm's logs as you like, or `-` for standard input. The exit code is 0 if they
were all scanned, 1 if a filter couldn't decide an event, and 2 for bad input or options. A run that
stops early has printed only the events up to that point.

## The files
Angles are whole thousandths of a degree, and times are whole microseconds. [example/](example) has
one of each file.

- **The arm** is JSON. It gives each joint's soft limits, and how far inside them its warnings are.
  A `margin` of 0 means no warnings. The flip band runs from `-flip_band` to `flip_band`.
- **A log** is CSV, with the columns `time`, `j1` to `j6`, `program` and `line`, in any order. Other
  columns are ignored. Times have to increase. `program` and `line` may be blank.
- **The filters** are one to a line, and a line that begins with `#` is a comment. They can use
  `= != < <= > >=`, `in (…)`, `contains`, `starts_with`, `like`, `and`, `or`, `not` and parentheses.
  `contains`, `starts_with` and `like` ignore ASCII case. The filter `true` picks every event.

## Events
Filters can test these fields.

| Field | Value |
|-|-|
| `time` | The exact moment. It's printed as whole microseconds plus a fraction, and a filter compares it with a whole or decimal number |
| `joint` | 1 to 6 |
| `kind` | `"limit"`, `"warning"` or `"flip"` |
| `side` | `"lower"` or `"upper"`: which limit, warning or edge of the band |
| `direction` | `"enter"` on reaching it from the safe side, or `"leave"` on coming back from past it. A flip is always `"enter"` |
| `margin` | The room that's left: 0 at a limit, the warning margin at a warning, and `flip_band` at a flip |
| `program`, `line` | From the latest sample at or before that moment, or `null` if they're blank |

The output also has the log's name, and all six angles at that moment, rounded to a thousandth of a
degree. [NOTES.md](NOTES.md) has the edge cases.

## What's proved, and what's tested
Proved, for any arm and any samples:
- An event's time lies between its two samples, and the straight line through them is exactly on the
  limit, warning or edge then.
- A joint that's short of a limit, warning or edge at one sample, and on or past it at the next,
  makes an `enter` event.
- Following one joint past one limit, two steps in a row never report the same moment, even when the
  sample that they share is exactly on it. That each limit is followed only once is tested.
- An event is printed if the filters pick it, and only then. They pick it when all of them can
  decide and at least one matches. If one can't decide, the event isn't printed and the answer is a
  failure.

Only tested:
- That `leave` events reach the output, that there are no extra events, their order, and their
  margin, program, line and angles. The events are compared with a slow model, and a log of 300,000
  samples with Python's exact fractions.
- The values that a filter sees, and that an undecided one stops the run and names the field.
- Reading the three files, giving each joint its own limits and angles, passing each sample and event
  along, and writing the rows.
