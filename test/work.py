#!/usr/bin/env python3
# Bounds the work for each symbol, on short and long input of every shape. `stet eval` counts the
# work, so the answer is the same on any machine, however busy.
import re
import subprocess
import sys

SIZES = [2_500, 40_000, 640_000]
SHAPE_COUNT = 10

# For each job, the one that it's measured from, and the most units that it may take for a symbol.
# The worst shapes now take about three quarters of that.
LIMITS = {
    "push": ("nothing", 1600),
    "extend": ("nothing", 1600),
    "push_nans": ("nothing", 1600),
    "extend_nans": ("nothing", 1600),
    "next": ("extend", 600),
    "next_piece": ("extend", 600),
    "skip": ("extend", 450),
    "skip_far": ("extend", 600),
    "browse": ("extend", 750),
    "describe": ("extend", 850),
}

line = f"run(each(Job.all), each(Shape.all), each({SIZES}))"
command = ["stet", "eval", "bench/work.stet", "-v", "--cost", "--for", "5m", line]
run = subprocess.run(command, stdout=subprocess.PIPE, text=True)
output = run.stdout
costs = re.findall(r"cost for \((\w+), (\w+), (\d+)\): (\d+) units", output)
work = {(job, shape, int(size)): int(units) for job, shape, size, units in costs}
if len(work) != (len(LIMITS) + 1) * SHAPE_COUNT * len(SIZES) or run.returncode != 0:
    sys.exit(f"{output}\nA job panicked, or took so much work that it was stopped.")

is_over = False
for job, (base, limit) in LIMITS.items():
    most, shape, size = max(
        ((units - work[base, shape, size]) // size, shape, size)
        for (name, shape, size), units in work.items()
        if name == job
    )
    print(f"{job}: {most} units a symbol of {limit} allowed, on {size} symbols of {shape}")
    is_over |= most > limit

sys.exit(int(is_over))
