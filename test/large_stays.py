#!/usr/bin/env python3
# Runs a long log through the built program, and compares every stay with what Python's own
# fractions give. The times count from 1970, and the last joint swings across its whole range.
import bisect
import math
import random
from fractions import Fraction

from harness import check_pose, read_time, run_program, write_files

SAMPLES = 100_000
HUGE = 10**12
FLIP_BAND = 3000
limits = [(-17_000, 12_000, 5000)] * 4 + [(-17_000, 12_000, 0)]
limits += [(-HUGE + 2, HUGE - 2, 333_333_333_332)]

# Most angles are whole degrees, so that samples often sit on a zone's edge.
rng = random.Random(1)
samples = []
time, angles = 1_800_000_000_000_000, [0] * 5 + [HUGE]
for index in range(SAMPLES):
    # Runs of 1,000 samples take turns with stretches where the program changes every few.
    program = f"weld_{index // 1000}" if index // 1000 % 2 else ["", "park", "Park"][index // 7 % 3]
    samples.append((time, angles, program, index % 1000))
    time += rng.choice([1, 1000, 4000, 4000, 10**9, 10**12])
    angles = [max(-19_000, min(13_000, a + 1000 * rng.randint(-4, 4))) for a in angles[:5]] + [
        rng.randint(-HUGE, HUGE) if index % 20 == 19 else angles[5]
    ]

write_files(limits, FLIP_BAND, "joint != 2\nduration > 4000\nchanges = 1\n", samples)

# Each has a joint, a kind, a side, its width, the angles at which a path is cut, and its room.
zones = [(5, "flip", None, FLIP_BAND, [-FLIP_BAND, 0, FLIP_BAND], abs)]
for joint, (low, high, margin) in enumerate(limits, 1):
    for kind, width in [("limit", 0)] + [("warning", margin)] * (margin > 0):
        zones.append((joint, kind, "lower", width, [low + width], lambda a, low=low: a - low))
        zones.append((joint, kind, "upper", width, [high - width], lambda a, high=high: high - a))


# Lists a joint's samples and the moments between them at one of `cuts`, as a time, an angle and the
# latest sample's index. From one to the next, a joint is wholly in or out, and its room is straight.
def corners(joint, cuts):
    for index, (t0, angles0, _, _) in enumerate(samples):
        t1, angles1, _, _ = samples[min(index + 1, SAMPLES - 1)]
        a0, a1 = angles0[joint - 1], angles1[joint - 1]
        yield t0, a0, index
        for cut in cuts if a0 < a1 else reversed(cuts):
            if a0 < cut < a1 or a1 < cut < a0:
                yield t0 + Fraction(cut - a0, a1 - a0) * (t1 - t0), cut, index


def visits_to(joint, width, cuts, room):
    visits = [[]]
    for corner in corners(joint, cuts):
        if room(corner[1]) <= width:
            visits[-1].append(corner)
        elif visits[-1]:
            visits.append([])
    return [visit for visit in visits if visit]


changes = [now[0] for before, now in zip(samples, samples[1:]) if now[2] != before[2]]
last_samples = [before[0] for before, now in zip(samples, samples[1:]) if now[2] != before[2]]


# Counts the changes of program by a visit's start, and the runs whose last sample is before it.
def run_of(visit):
    return bisect.bisect_right(changes, visit[0][0]), bisect.bisect_left(last_samples, visit[0][0])


def merged(visits, merge):
    stays = []
    for visit in visits:
        last = stays[-1][-1] if stays else None
        if not last or visit[0][0] - last[-1][0] > merge or run_of(visit) != run_of(last):
            stays.append([])
        stays[-1].append(visit)
    return stays


all_visits = [visits_to(joint, width, cuts, room) for joint, _, _, width, cuts, room in zones]
for merge in [0, 4000, 3_600_000_000]:
    expected = []
    for (joint, kind, side, _, _, room), visits in zip(zones, all_visits):
        for stay in merged(visits, merge):
            (start, first_angle, _), (end, _, _) = stay[0][0], stay[-1][-1]
            margin, time, index = min((room(a), t, i) for visit in stay for t, a, i in visit)
            duration = math.ceil(end - start)
            crossed = bisect.bisect_right(changes, end) - bisect.bisect_right(changes, start)
            if joint == 2 and duration <= 4000 and crossed != 1:
                continue
            t0, a0, program, line = samples[index]
            t1, a1, _, _ = samples[min(index + 1, SAMPLES - 1)]
            share = Fraction(time - t0, t1 - t0) if time > t0 else 0
            pose = [a + (b - a) * share for a, b in zip(a0, a1)]
            own_side = side or ("lower" if first_angle < 0 else "upper")
            ends = (start == samples[0][0]) + 2 * (end == samples[-1][0])
            cells = [joint, kind, own_side, margin, program, line, duration, len(stay)]
            cells = [str(cell) for cell in cells] + [["none", "start", "end", "both"][ends]]
            order = (end, joint, ["limit", "warning", "flip"].index(kind), own_side)
            expected.append((order, [time, start, end], cells, pose))
    expected.sort()

    rows = run_program("--stays", "--merge", str(merge))
    assert len(rows) == len(expected) > 30_000, (len(rows), len(expected))
    for row, (_, times, cells, pose) in zip(rows, expected):
        assert [read_time(row[at]) for at in (1, 8, 9)] == times, (row, times)
        assert row[2:8] + row[10:13] == cells, (row, cells)
        check_pose(row[13:], pose)
