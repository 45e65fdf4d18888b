# Notes

## Open questions about the spec
None.

## Rules that must always hold
1. A crossing's time lies between its two samples, and the straight line through them meets the
   limit exactly there.
2. No crossing is missed, even if a joint goes right through the flip band between two samples.
3. A crossing is reported once, even when a sample sits exactly on the limit.
4. An event or a stay is printed if some filter matches it, and only then.
5. A filter that can't decide an event or a stay stops the run and names the field it lacks.
6. Input that can't be read stops the run. It never passes for a log with no events or stays.
7. When a run exits with 0, every line of every log, apart from its header and blank lines, was
   scanned as a sample of its own.
8. A filter that tests `joint`, `kind`, `side` or `direction` for equality with a value of the right
   kind that it never has is never run, and no filter is refused for a value that the field can have.
   With `--stays`, that covers `open` too.
9. Every moment that a joint spends in a zone lies in exactly one stay for that zone. No moment of a
   stay has less room than its `margin`, which the joint really had at its `time`. Merging never hides
   the worst moment.
10. Without merging, the stays that aren't open at their start begin at exactly the `enter` events
    after the log's first sample, one for one.
11. Memory doesn't grow with a log's length.
12. Two visits with a change of program between them are never merged.
13. No stay joins a visit that started by a run's last sample to one that starts after that sample.
14. When a run exits with 0, every log had a sample, and none had a zero byte or a lone CR. The file of
    filters had no zero byte either.
15. If a joint is in a zone with less than N of room while program P runs, the filter
    `(program = P or changes > 0) and margin < N` picks the stay that has that moment, whatever `--merge` is.

## Other rules
- An event's `margin` is the room that the joint has left at that moment, and not how close it came
  afterwards.
- Coming back from past a limit or a warning is a `leave` event. Leaving the flip band isn't an event.
- A touch is one `enter` event, with no `leave`, because the joint never got past.
- An event is a crossing, so a joint that's already past a threshold when a log begins has no `enter`
  event for it.
- Each log is scanned by itself, in the order given. One with a single sample has no events.
- Within a log, samples are joined by a straight line however long the gap, and across a change of
  program. Angles don't wrap at 360 degrees.
- A log's events are in order of time. Those at one moment between the same two samples are in order
  of joint.
- A joint that rests on a limit enters when it arrives. If it has been past, it leaves when it moves
  off to the safe side. Coming back only as far as the limit isn't leaving.
- A joint that's exactly on a limit at a log's first sample enters at that moment, unless the second
  sample is on the safe side.
- Every filter is asked about every event, so one that can't decide stops the run even if another
  matches. An unknown field does no harm where the rest of its filter decides, or if there's no event.
- A filter that compares values of different kinds, such as `joint = "4"`, can't decide either. Nor
  can one that looks inside a field, such as `joint.max = 1`. If there are several reasons, the message
  gives the first that matters to the answer.
- An `in` list is tried from the left, so for joint 4, `joint in (4, "x")` matches and
  `joint in ("x", 4)` can't decide.
- A value that its field never has is refused on either side of the operator, anywhere in a list, and
  even in a part that doesn't affect the filter's answer. The message gives the first in the file.
- `4.0` is joint 4, and `4.5` is refused. Inside `a.any(…)`, `^joint` is the event's field and has its
  values checked. A plain `joint` there, or `a.joint`, isn't the event's.
- A file with no filters picks nothing.
- The files have the formats in README.md. Lines end in LF or CR LF. A file of filters whose lines
  end in CR alone is refused, as a log is.
- A log whose last line has no line ending is refused, since `17` may be the start of `171000`. One
  that's cut at the end of a line can't be told from a whole one.
- A line that ends inside a quoted cell is refused, even in the header or an ignored column. Events
  between earlier rows have been printed, and nothing from that line on is used.
- A log is refused if it isn't UTF-8 or two columns have the same name, even in columns that are
  ignored. Spaces around a program's name are part of it.
- A number in a filter has at most 30 digits after the point, which keeps comparisons with times exact.
- An angle is within a billion degrees of zero, and a log's row is at most 1 MiB with its ending.
- An arm is refused if a joint's two warnings meet or overlap, or if its flip band is 0.
- Control characters that a program's or a log's name is allowed to have are printed as U+FFFD.
- A joint whose `margin` is 0 has no warning zones, just as it has no warning events.
- A visit that goes on across a change can merge with earlier visits if it started by its run's last
  sample, but no later visit joins it. That includes one whose last moment is the change itself.
- A stay is final at the first sample that's later than its end, if the program has changed since the
  stay began, or else at the first that's later by `--merge` or more. It's printed then, unless a stay
  that could still grow is ahead of it in the order of rows. That only delays a stay that went on across
  a change. Stays that are still waiting at the log's end are printed there, and not if it's refused.
- A merged stay's `duration` includes the gaps between its visits. Stays in different logs never merge.
- With `--stays`, `direction = "exit"` is still refused as mistyped, while `direction = "enter"` can't
  decide. Without `--stays`, `open` is an unknown field, and its values aren't checked.
