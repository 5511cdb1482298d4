#!/usr/bin/env python3
# Bounds the work for each symbol, on short and long input of every shape. `stet eval` counts the
# work, so the answer is the same on any machine, however busy.
import re
import subprocess
import sys

SIZES = [2_500, 40_000, 640_000]
SHAPE_COUNT = 11

# For each job, the one that it's measured from, and the most units that it may take for a symbol.
# Here and below, the worst shapes now take about three quarters of their limits, except that
# `push` and `extend` take nine tenths.
LIMITS = {
    "push": ("nothing", 1600),
    "extend": ("nothing", 1600),
    "push_nans": ("nothing", 1200),
    "extend_nans": ("nothing", 1200),
    "next": ("extend", 370),
    "next_piece": ("extend", 350),
    "skip": ("extend", 220),
    "skip_far": ("extend", 370),
    "browse": ("extend", 500),
    "describe": ("extend", 580),
}

# The same for each question, whose work is divided by the number that `ask` returns.
QUESTION_LIMITS = {
    "search": ("nothing", 1400),
    "long_search": ("nothing", 690),
    "every_position": ("nothing", 600),
    "places": ("nothing", 760),
    "locator": ("nothing", 310),
    "covering": ("locator", 570),
    "expand_from": ("covering", 470),
}

# The same for each call of `push_run`, in logs with this many long runs.
RUN_SIZES = [400, 4_000, 40_000]
RUN_SHAPE_COUNT = 9
RUN_LIMITS = {
    "short_runs": ("nothing", 5000),
    "long_runs": ("nothing", 5000),
}

CALL = r"\((\w+), (\w+), (\d+)\)"


# Returns the work and the result of each call, by its job, shape and size.
def measure(file, function, kind, job_count, sizes=SIZES, shape_count=SHAPE_COUNT):
    line = f"{function}(each({kind}.all), each(Shape.all), each({sizes}))"
    command = ["stet", "eval", file, "-v", "--cost", "--for", "5m", line]
    run = subprocess.run(command, stdout=subprocess.PIPE, text=True)
    output = run.stdout
    costs = re.findall(rf"cost for {CALL}: (\d+) units", output)
    work = {(job, shape, int(size)): int(units) for job, shape, size, units in costs}
    if len(work) != job_count * shape_count * len(sizes) or run.returncode != 0:
        sys.exit(f"{output}\nA job panicked, or took so much work that it was stopped.")

    # Calls that have the same result share a line.
    results = {
        (job, shape, int(size)): int(result)
        for calls, result in re.findall(r"(.*) => (\d+)", output)
        for job, shape, size in re.findall(CALL, calls)
    }
    return work, results


def is_within(limits, work, divisors, per, unit="symbols"):
    is_over = False
    for job, (base, limit) in limits.items():
        most, shape, size = max(
            ((units - work[base, shape, size]) // divisors[name, shape, size], shape, size)
            for (name, shape, size), units in work.items()
            if name == job
        )
        print(f"{job}: {most} units {per} of {limit} allowed, on {size} {unit} of {shape}")
        is_over |= most > limit

    return not is_over


work, _ = measure("bench/work/streams.stet", "run", "Job", len(LIMITS) + 1)
jobs_pass = is_within(LIMITS, work, {call: call[2] for call in work}, "a symbol")
work, results = measure("bench/work/questions.stet", "ask", "Question", len(QUESTION_LIMITS) + 1)
questions_pass = is_within(QUESTION_LIMITS, work, results, "each")
work, results = measure(
    "bench/work/runs.stet", "feed", "Job", len(RUN_LIMITS) + 1, RUN_SIZES, RUN_SHAPE_COUNT
)
runs_pass = is_within(RUN_LIMITS, work, results, "a call", "runs")
sys.exit(int(not (jobs_pass and questions_pass and runs_pass)))
