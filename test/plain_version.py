#!/usr/bin/env python3
"""Compares the built program, with its real vector instructions and cores, against a plain version
in exact arithmetic. The largest runs have a million timings each."""
import os
import random
import subprocess
from fractions import Fraction

LARGEST_TIMING = 2**63 - 1
rng = random.Random(1)


def caps_of(timings):
    half = sorted(timings[len(timings) // 2:])
    tail = min(-(-len(half) // 100), (len(half) - 1) // 2)
    first, last = half[tail], half[-1 - tail]
    margin = last - first + 1
    return max(first - margin, 0), min(last + margin, LARGEST_TIMING)


def block_size_of(timings):
    return max(1, min(len(timings) // 100, 256))


def warm_up_of(limited, low, high):
    step = 1
    while (high - low) // step >= 2**27:
        step *= 2
    size = block_size_of(limited)
    steps = [(timing - low) // step for timing in limited]
    sums = [sum(steps[at:at + size]) for at in range(0, len(steps) - size + 1, size)]

    def squared_error(cut):
        kept = sums[cut:]
        return Fraction(len(kept) * sum(x * x for x in kept) - sum(kept) ** 2, len(kept) ** 3)

    return size * min(range(len(sums) // 2 + 1), key=squared_error)


def check_run(row, timings):
    low, high = caps_of(timings)
    limited = [min(max(timing, low), high) for timing in timings]
    warm_up = warm_up_of(limited, low, high)
    capped = sum(timing < low or timing > high for timing in timings[warm_up:])
    ordinary = sum(low <= timing <= high for timing in timings[warm_up:])
    expected = [str(warm_up), str(capped), str(ordinary), f"{low}..{high}"]
    assert row[3:7] == expected, (row, expected)

    steady = limited[warm_up:]
    count, total = len(steady), sum(steady)
    mean = total / count
    variance = (count * sum(x * x for x in steady) - total**2) / max(count * (count - 1), 1)
    precision = 1e-14 if high - low < 2**27 else 1e-5
    assert abs(float(row[7]) - mean) <= 0.00501 + mean * 1e-14, (row, mean)
    assert abs(float(row[8]) - variance) <= 0.00501 + variance * precision, (row, variance)


def after_quarters(timings, quarters):
    size = block_size_of(timings)
    return timings[len(timings) // size * quarters // 4 * size:]


def late_mean(timings):
    low, high = caps_of(timings)
    late = after_quarters(timings, 3)
    return Fraction(sum(min(max(timing, low), high) for timing in late), len(late))


def uncapped_mean(timings):
    half = after_quarters(timings, 2)
    return Fraction(sum(half), len(half))


def ordinary_mean(timings):
    low, high = caps_of(timings)
    warm_up = warm_up_of([min(max(timing, low), high) for timing in timings], low, high)
    ordinary = [timing for timing in timings[warm_up:] if low <= timing <= high]
    return Fraction(sum(ordinary), len(ordinary))


def with_slow_path_and_spikes(at, timing):
    return 10**12 if at % 200 == 0 else timing * 20 if at % 50 == 49 else timing


def noisy_run(size, level):
    """A run that starts three times as slow, and has a spike in every 500 timings."""
    def timing(at):
        factor = (3 if at < size // 20 else 1) * (40 if rng.random() < 0.002 else 1)
        return min(int(level * factor * rng.uniform(0.9, 1.1)), LARGEST_TIMING)

    return [timing(at) for at in range(size)]


# The size of each run, the old and new levels, the line ending, and the verdict.
BENCHMARKS = {
    "million": (1_000_003, 1000, 1100, "\n", "slower"),
    "two-or-three-digits": (100_000, 99, 100, "\n", "equivalent"),
    "six-or-seven-digits": (60_000, 10**6, 2 * 10**6, "\n", "slower"),
    "eight-digits": (40_000, 2 * 10**7, 10**7, "\n", "faster"),
    "long-windows": (70_000, 500, 500, "\r\n", "equivalent"),
    "coarse": (50_000, 10, 10, "\n", "equivalent"),
    "nine-digits": (30_001, 10**8, 9 * 10**7, "\n", "faster"),
    "wide": (30_000, 10**15, 10**15, "\n", "equivalent"),
    "widest": (5000, 10**18, 3 * 10**18, "\n", "slower"),
    "windows": (20_000, 500, 500, "\r\n", "equivalent"),
    "tiny": (3, 1000, 1000, "\n", "needs more runs"),
    "cold": (200_003, 1000, 1200, "\n", "needs more runs"),
    "stalling": (200_003, 1000, 1000, "\n", "needs more runs"),
    "stalling-longest": (200_003, 5000, 5000, "\n", "needs more runs"),
    "spiky": (200_003, 1000, 1500, "\n", "needs more runs"),
}

# For each verdict that's withheld, the build whose timings are changed, how, and the reason.
NOT_SETTLED = ("not settled, late mean", late_mean)
STALLS = ("stalls, uncapped mean", uncapped_mean)
SPIKES = ("spikes, ordinary mean", ordinary_mean)
WITHHELD = {
    "cold": ("old", lambda at, timing: 3000 if at < 120_000 else timing, NOT_SETTLED),
    "stalling": ("new", lambda at, timing: timing if at % 200 else timing * 10**7, STALLS),
    "stalling-longest": ("old", lambda at, timing: timing if at % 200 else LARGEST_TIMING, STALLS),
    "spiky": ("old", with_slow_path_and_spikes, SPIKES),
}

runs = {}
for name, (size, old_level, new_level, ending, _) in BENCHMARKS.items():
    for build, level in (("old", old_level), ("new", new_level)):
        os.makedirs(f"{build}/{name}")
        for run in "123":
            timings = noisy_run(size, level)
            changed_build, change, _ = WITHHELD.get(name, (None, None, None))
            if build == changed_build:
                timings = [change(at, timing) for at, timing in enumerate(timings)]
            runs[name, build, run] = timings
            with open(f"{build}/{name}/{run}", "w", newline="") as file:
                file.write(ending.join(map(str, timings)))

command = [os.environ["PROGRAM"], "old", "new", "--runs"]
result = subprocess.run(command, capture_output=True, encoding="utf-8", timeout=60)
assert result.returncode == 1, result
(_, *verdict_rows), reasons, (_, *run_rows) = map(str.splitlines, result.stdout.split("\n\n"))

assert len(verdict_rows) == len(BENCHMARKS), result.stdout
for line, name in zip(verdict_rows, sorted(BENCHMARKS)):
    assert " ".join(line.split()).startswith(f"{name} {BENCHMARKS[name][-1]} "), line

assert len(reasons) == len(WITHHELD), result.stdout
for line, name in zip(reasons, sorted(WITHHELD)):
    label, mean_of = WITHHELD[name][-1]
    assert line.startswith(f"{name}: {label} "), line
    for build, figure in (("old", line.split()[-3]), ("new", line.split()[-1])):
        mean = sum(mean_of(runs[name, build, run]) for run in "123") / 3
        assert abs(float(figure) - mean) <= 0.00501 + mean * 1e-14, (line, float(mean))

for line in run_rows:
    row = line.split()
    check_run(row, runs.pop(tuple(row[:3])))
assert not runs, f"missing from the output: {list(runs)}"
