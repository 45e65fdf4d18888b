# What large.py and large_stays.py share: writing the files, running the built program and reading
# its rows. Each works out its own answers.
import csv
import json
import os
import subprocess
from fractions import Fraction


# `limits` has each joint's min, max and margin. A sample is a time, six angles, a program and a line.
def write_files(limits, flip_band, filters, samples):
    with open("arm.json", "w") as file:
        arm = {f"j{n}": dict(zip(["min", "max", "margin"], each)) for n, each in enumerate(limits, 1)}
        json.dump({**arm, "flip_band": flip_band}, file)
    with open("filters", "w") as file:
        file.write(filters)
    with open("log.csv", "w") as file:
        file.write("time,j1,j2,j3,j4,j5,j6,program,line\n")
        csv.writer(file).writerows([t, *angles, program, line] for t, angles, program, line in samples)


# Runs the program on those files, and returns the rows below its header.
def run_program(*options):
    command = [os.environ["PROGRAM"], *options, "--arm", "arm.json", "--filters", "filters", "log.csv"]
    output = subprocess.run(command, check=True, capture_output=True, text=True).stdout
    return list(csv.reader(output.splitlines()))[1:]


def read_time(cell):
    return sum(map(Fraction, cell.split("+")))


# Rounding moves an angle by up to a half, and floats by a thousandth more at the largest.
def check_pose(cells, pose):
    errors = [abs(int(cell) - angle) for cell, angle in zip(cells, pose, strict=True)]
    assert max(errors) <= Fraction(501, 1000), (cells, pose)
