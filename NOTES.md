# Notes

## Open questions about the spec
None.

## Rules that must always hold
1. A crossing's time lies between its two samples, and the straight line through them meets the
   limit exactly there.
2. Each crossing is reported exactly once, even if a sample sits exactly on the limit, or a joint goes
   right through the flip band between two samples.
3. An event or a stay is printed if some filter matches it, and only then.
4. A filter that can't decide an event or a stay stops the run and names the field it lacks.
5. Input that can't be read stops the run, and never passes for a log with no events or stays. When a
   run exits with 0, every log had a sample, and each of its lines, apart from its header and blank
   lines, was scanned as a sample of its own. No log had a zero byte or a lone CR, and the file of
   filters had no zero byte.
6. A filter that tests `joint`, `kind`, `side` or `direction` for equality with a value of the right
   kind that it never has is never run, and no filter is refused for a value that the field can have.
   With `--stays`, that covers `open` too.
7. Every moment that a joint spends in a zone lies in exactly one stay for that zone. No moment of a
   stay has less room than its `margin`, which the joint really had at its `time`. Merging never hides
   the worst moment.
8. Without merging, the stays that aren't open at their start begin at exactly the `enter` events
   after the log's first sample, one for one.
9. Two visits are never merged if the program changes between them, or if one started by a run's last
   sample and the other starts after that sample.
10. If a joint is in a zone with less than N of room while program P runs, the filter
    `(program = P or changes > 0) and margin < N` picks the stay that has that moment, whatever `--merge` is.
11. Memory doesn't grow with a log's length.

## Other rules
### Events
- A joint enters a limit when it arrives, however long it rests there. If it has been past, it leaves
  when it moves off to the safe side. So a touch is one `enter` event with no `leave`, and coming back
  only as far as the limit isn't leaving.
- A joint that's exactly on a limit at a log's first sample enters at that moment, unless the second
  sample is on the safe side. A log with a single sample has no events.
- Logs are scanned in the order given.
- Samples are joined by a straight line even across a change of program. Angles don't wrap at 360 degrees.

### Stays
- A visit that goes on across a change can merge with earlier visits if it started by its run's last
  sample, but no later visit joins it. That includes one whose last moment is the change itself.
- A stay is *final* at the first sample that's later than its end, if the program has changed since the
  stay began, or else at the first that's later by `--merge` or more. It's printed then, unless a stay
  that could still grow is ahead of it in the order of rows. That only delays a stay that went on across
  a change.

### Filters
- A filter that can't decide stops the run even if another matches. An unknown field does no harm where
  the rest of its filter decides, or if there's no event or stay to ask about.
- A filter that compares values of different kinds, such as `joint = "4"`, can't decide either. Nor
  can one that looks inside a field, such as `joint.max = 1`. If there are several reasons, the message
  gives the first that matters to the answer.
- An `in` list is tried from the left, so for joint 4, `joint in (4, "x")` matches and
  `joint in ("x", 4)` can't decide.
- A value that its field never has is refused on either side of the operator, anywhere in a list, and
  even in a part that doesn't affect the filter's answer. The message gives the first in the file.
- `4.0` is joint 4, and `4.5` is refused. Inside `a.any(…)`, `^joint` is the event's field and has its
  values checked. A plain `joint` there, or `a.joint`, isn't the event's.
- With `--stays`, `direction = "exit"` is refused as mistyped, while `direction = "enter"` can't
  decide. Without `--stays`, the values of `open` aren't checked.

### Files
- Lines end in LF or CR LF. A file of filters whose lines end in CR alone is refused.
- A log is refused if it isn't UTF-8, two columns have the same name or a line ends inside a quoted cell,
  even in the header or in columns that are ignored. Nothing from a refused line on is used.
- An angle is within a billion degrees of zero.
- Spaces around a program's name are part of it. Control characters that a program's or a log's name is
  allowed to have are printed as U+FFFD.
- An arm is refused if a joint's two warnings meet or overlap, or if its flip band is 0.
