# Reviews
The owner has answered these two reviews. The slow case and questions 1, 3, 8 and 9 have been mended, and
the other questions stay as the program has them.

## 2027-01-07, of da347c1
No event or stay broke a rule in SPEC.md or NOTES.md. There's one bug, of speed. **The first two questions
for the owner matter more:** in each, a program that came too close passes.

The inputs use example/arm.json, where joint 4's upper limit is 185000 and its warning is at 175000.

### Bug
**Signing off one program as README.md advises takes minutes on a long log.** It says to add a filter for
each change of program. This writes 16 hours of a 10-second cycle (115,200 samples), and those 11,520
filters:

    log, filters = open('shift.csv', 'w'), open('weld.txt', 'w')
    print('time,j1,j2,j3,j4,j5,j6,program,line', file=log)
    print('program = "weld" and margin < 2000', file=filters)
    for i in range(16 * 3600 * 2):
        t, program = i * 500000, 'weld' if i % 20 < 14 else 'park'
        print(f'{t},0,0,0,{176000 if i % 4 == 1 else 169000},50000,0,{program},1', file=log)
        if i and i % 20 in (0, 14):
            print(f'start < {t} and end >= {t} and margin < 2000', file=filters)

`tmp/main --stays --arm example/arm.json --filters weld.txt shift.csv` prints just the header, which is
right, but takes **280 s**. Seconds would do: it takes 16 s with `margin < 2000` first in each filter, and
the filter `true` prints all 28,800 stays in a second or less. An 8-hour log at 250 Hz took 101 s, against
13 s and 7 s.

### For the owner to decide
README.md or NOTES.md names or implies each of these gaps. In each, the run prints only the header and
exits with 0, which README.md calls a pass. The worst are first.

1. **Should `--merge` still be able to put a finished visit of `weld` down to `park`?** The ticket "End a
   stay when the program changes" set out to stop that. Here `weld` goes 5 degrees past the limit and comes
   right out again:

       time,j1,j2,j3,j4,j5,j6,program,line
       0,0,0,0,166500,50000,0,weld,1
       10000,0,0,0,190000,50000,0,weld,2
       20000,0,0,0,166500,50000,0,weld,3
       40000,0,0,0,191000,50000,0,park,4
       50000,0,0,0,165500,50000,0,park,5

   With `--stays`, `program = "weld" and margin < 2000` picks two rows with a margin of -5000. Add
   `--merge 100000`, and it picks none. Only `park`'s sample shows the second visit, but the straight line
   gets to the zone before 40000, so the visits merge as `park`'s. The ticket's own first case fails in the
   same way if its sample at 30000 is left out. NOTES.md has this as a rule, and not as an open question.
2. **Should a change of program cut a visit in two?** This is the open question in NOTES.md. With samples
   10000 apart, take joint 4 through 166500, 183500 and 180000 under `weld`, and then 180000, 184500 and
   165500 under `park`. With or without `--merge`, there's one stay, which is `park`'s, and the same filter
   picks nothing. The ticket says that what the joint does under the next program is a new stay, which would
   give `weld` a row with a margin of 1500. README.md's extra filter does catch this case and the one above,
   but it has to be written for each change in each log.
3. **Should a log with no samples pass?** One with only its header does, as when a logger dies at its start.
4. **Should a filter pass if it asks for more room than the warning covers?** Set joint 4's `margin` to 0
   and take it to 184999, or set it to 1000 and take it to 183500. example/close_calls.txt asks for anything
   within 2000, and picks nothing, since the joint was in no zone.
5. **Should filters that can't match anything pass?** A log that goes to 190000 passes with
   `program = "weld"` if it has `Weld` or ` weld`. `kind like "limt"` and a file of only comments also pick
   nothing.
6. **Should a run without `--stays` warn of what it can't see?** A log that goes from 190000 to 195000 has
   no events. And `margin < 2000` misses a joint that gets to 184900, since its events have the warning's
   margin, 10000.
7. **Should a crossing between two logs be found?** Joint 5 ends one at 5000, and begins the next at -5000
   ten microseconds later. No flip is reported, even with `--stays`.
8. **Should a quoted cell be allowed a lone CR?** If three rows are parted by CR alone, and stray quotes
   open the first one's `program` and close the third's, the middle row is lost, even at 190000.

### Also tried, with nothing found
- 6,000 random logs against a new model in exact fractions, as events and as stays: 360,000 rows, with every
  cell compared. They were full of ties, touches and changes of program, with times from -2^63 and angles up
  to 900 million degrees. The cases in examples.jsonl and ticket.jsonl pass too.
- About 60 odd cells, headers and line endings, 80 odd filters, and arms with repeated, extra or cut keys.
- A log joined to itself, named twice, reached by a link, replaced or emptied while it was read, and the
  tool piped into itself. A full or closed output, and a log that arrives slowly.
- 120,000 columns, `like` on a 500 KB name, and 7.2 million samples, which took 7 s and 1.3 MB.

## 2027-01-07, of 53f386a
A second review of the same code, which looked where the first didn't. **It found no new bug.** The slow case
and the eight questions above still stand. The inputs use example/arm.json again.

### For the owner to decide
Each of these fits README.md and NOTES.md, and the worst are first. In all but the last, the run prints only
the header and exits with 0, which README.md calls a pass.

9. **Should a log with a block of zero bytes be refused?** A power cut can leave one. If it starts in one
   row's `program` and ends in a later row's, it's read as part of a name, and nothing says that rows are gone.

       time,j1,j2,j3,j4,j5,j6,program,line
       0,0,0,0,0,50000,0,weld,1
       10000,0,0,0,190000,50000,0,weld,2
       20000,0,0,0,0,50000,0,weld,3

   With `--stays`, example/close_calls.txt picks two rows here. Overwrite everything from `ld,1` up to `ld,2`
   with zero bytes, and it picks none. In a log of 30,000 samples of `weld_door_left`, each 4 KiB block was
   zeroed in turn, and 21 of the 472 damaged logs were accepted. It's the nearest thing here to a bug, given
   rule 6, but NOTES.md allows control characters in a name.
10. **Should a long gap between samples pass?** Joint 4 is at 174000 at time 4000, and again at 600004000.
    The ten minutes with no samples count as clear. A limit on the gap would catch most of question 9 too.
11. **Should `--merge` be able to hide a visit from a filter on `line` or `time`?** With samples 10000 apart
    from time 0, all in `weld`, take joint 4 through 166500, 190000, 166500, 166500, 191000 and 166500, at
    lines 11, 12, 12, 13, 13 and 13. With `--stays`, `kind = "limit" and line != 13` picks line 12's stay,
    which is 5 degrees past the limit. Add `--merge 100000`, and it picks nothing, so excusing line 13
    excuses line 12. `line = 12` and `time < 25000` miss it too. README.md warns of this only for `program`.
12. **Should SPEC.md's own filter miss a program that's past a limit from start to end?** With samples 10000
    apart, take joint 4 through 180000 under `park`, 186000, 195000 and 186000 under `weld_door`, and 186000
    and 170000 under `park`. Both crossings are `park`'s, so without `--stays` the filter picks nothing,
    though `weld_door` went 10 degrees past. With `--stays`, it picks that stay.
13. **Should a file of filters that's cut short be refused, as a log is?** Cut example/close_calls.txt after
    `margin < 20`, with no line ending, and a joint that gets to 183500 passes. The whole file picks it.
14. **Should `program = ""` be refused, or match a blank?** It never matches, even a cell that's written `""`.
    Only `program = null` does. `kind = null` and `kind in ()` can't match either, and aren't refused.
15. **Should a stay that went on across a change be printed before a log is refused?** The ticket says that a
    stay which a change has ended "has been printed" by then. NOTES.md lets it wait for the order of rows.

        time,j1,j2,j3,j4,j5,j6,program,line
        0,0,0,0,183500,50000,0,weld,1
        10000,0,0,0,180000,50000,0,park,1
        20000,166000,0,0,180000,50000,0,park,1
        30000,0,0,0,180000,50000,0,park,1
        40000,0,0,0,0,50000,0,park,1
        50000,0,0,0,0,50000,0,park,1
        x

    With `--stays`, `program = "weld"` prints `weld`'s stay. With `--merge 100000` too, it's never printed,
    since it waits for a stay of joint 1 that the filter wouldn't pick. The exit code is 2 either way.

### Also tried, with nothing found
- When stays are printed: 3,000 random logs were damaged after each sample in turn, and all 16,484 runs
  printed just the rows that a new model in exact fractions called final. In 170, a stay had to wait its turn.
- 14,760 files of random nested filters on those stays, against the same model. They compared fields with
  each other, and with numbers at or next to their values, of up to 30 places.
- README.md's filters for signing off one program. In those logs, each of 31,333 moments when `weld` was too
  close lay in a row that they picked.
- About 190 filters by hand: SQL and C habits, backslashes, names that aren't ASCII, exponents such as
  `1e999999999`, and lists and nesting up to 100,000. Also 25 odd names of programs, and 30 command lines.
- Logs with a byte-order mark, in UTF-16, with columns whose names look alike, or sent a byte at a time, and
  the line numbers in messages after blank lines.
- Input and output that stall for two minutes, named and non-blocking pipes, signals, and a limit on the
  output's size. None gave an exit code of 0 for an unfinished run.
- 20,000 logs in one run with 32 file descriptors. A million samples with a change of program at every third
  and the largest `--merge` gave 4.6 million stays in 7 s and 1.3 MB.
