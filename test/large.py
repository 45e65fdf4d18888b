#!/usr/bin/env python3
# Runs a long log through the built program, and compares every event with what Python's own
# fractions give. The times count from 1970, and the last joint swings across its whole range.
import random
from fractions import Fraction

from harness import check_pose, read_time, run_program, write_files

SAMPLES = 300_000
HUGE = 10**12
FLIP_BAND = 3000
limits = [(-170_000, 120_000, 5000)] * 5 + [(-HUGE + 2, HUGE - 2, 333_333_333_332)]

# Thresholds are even and angles are odd, so no sample sits on one. The unit tests cover that.
rng = random.Random(1)
samples = []
time, angles = 1_800_000_000_000_000, [1] * 6
for index in range(SAMPLES):
    time += rng.choice([1, 1000, 4000, 10**12])
    angles = [max(-180_000, min(130_000, a + rng.randint(-9000, 9000))) | 1 for a in angles[:5]] + [
        rng.randrange(-HUGE, HUGE) | 1 if index % 20 == 0 else angles[5]
    ]
    samples.append((time, angles, f"weld_{index // 1000}", index % 1000))

write_files(limits, FLIP_BAND, 'joint != 2\nkind = "limit"\n', samples)

# Each has a joint, a kind, a side, a margin, an angle, and whether a rising angle enters there.
thresholds = [(5, "flip", "lower", FLIP_BAND, -FLIP_BAND, True)]
thresholds += [(5, "flip", "upper", FLIP_BAND, FLIP_BAND, False)]
for joint, (low, high, margin) in enumerate(limits, 1):
    for kind, room in [("limit", 0), ("warning", margin)]:
        thresholds.append((joint, kind, "lower", room, low + room, False))
        thresholds.append((joint, kind, "upper", room, high - room, True))

expected = []
for (t0, angles0, program, line), (t1, angles1, _, _) in zip(samples, samples[1:]):
    for joint, kind, side, room, angle, rising_enters in thresholds:
        a0, a1 = angles0[joint - 1], angles1[joint - 1]
        if (a0 < angle) == (a1 < angle):
            continue
        direction = "enter" if (a1 > a0) == rising_enters else "leave"
        if (kind, direction) == ("flip", "leave") or (joint == 2 and kind != "limit"):
            continue
        share = Fraction(angle - a0, a1 - a0)
        cells = [str(cell) for cell in (joint, kind, side, direction, room, program, line)]
        pose = [a + (b - a) * share for a, b in zip(angles0, angles1)]
        expected.append((t0 + (t1 - t0) * share, cells, pose))
expected.sort()

rows = run_program()
assert len(rows) == len(expected) > 50_000, (len(rows), len(expected))
for row, (time, cells, pose) in zip(rows, expected):
    assert read_time(row[1]) == time and row[2:9] == cells, (row, time, cells)
    check_pose(row[9:], pose)
