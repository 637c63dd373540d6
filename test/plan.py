#!/usr/bin/env python3
"""Compares the built program's plan for 1,000 noisy benchmarks against a plain version, which has
its own Student's t, and checks what the plan costs."""
import math
import os
import random
import re
import subprocess
from functools import lru_cache

rng = random.Random(1)


@lru_cache(maxsize=None)
def t_value(freedom):
    """At 99%, by Newton's method on the density's integral, which is by Simpson's rule."""
    scale = 2 * math.exp(math.lgamma((freedom + 1) / 2) - math.lgamma(freedom / 2)) / math.pi**0.5

    def density(angle):
        return scale * math.cos(angle) ** (freedom - 1)

    angle, weights = 0, [1] + [4, 2] * 99 + [4, 1]
    for _ in range(10):
        covered = sum(w * density(angle * at / 200) for at, w in enumerate(weights)) * angle / 600
        angle += (0.99 - covered) / density(angle)
    return freedom**0.5 * math.tan(angle)


# A run is a level and a swing. Its 8 timings are below and above the level by turns.
def mean(runs):
    return sum(level for level, _ in runs) / len(runs)


def spread(runs):
    center = mean(runs)
    between = sum((level - center) ** 2 for level, _ in runs) / (len(runs) - 1)
    within = sum((swing**2 * 8 / 7 + 1 / 12) / 8 for _, swing in runs) / len(runs)
    return max(between, within)


def cells(builds):
    """The two cells of a benchmark's row, or None if it has a verdict."""
    def counts(goal):
        return "+".join(str(max(goal - len(runs), 0)) for runs in builds)

    if min(map(len, builds)) < 2:
        return [f"at least {counts(2)}", "-"]

    low, high = sorted(map(mean, builds))
    spreads = list(map(spread, builds))

    def margin(goal):
        sizes = [max(goal, len(runs)) for runs in builds]
        return math.hypot(*(t_value(n - 1) * (s / n) ** 0.5 for n, s in zip(sizes, spreads)))

    def has_verdict(goal):
        change, tolerance = high - low, low / 50
        is_beyond = change - tolerance > tolerance * 1e-9
        return (is_beyond and change > margin(goal)) or change + margin(goal) <= tolerance

    def lowest(rule):
        return counts(next(filter(rule, range(2, 2001)))) if rule(2000) else "too many"

    if has_verdict(2):
        return None
    return [lowest(has_verdict), lowest(lambda goal: margin(goal) <= low / 100)]


def odd_lines(name, build, runs):
    if len(runs) < 5:
        return
    limit = spread(runs) / 10
    for at, (level, _) in enumerate(runs):
        rest = runs[:at] + runs[at + 1:]
        if spread(rest) < limit:
            yield f"{name}: {build} run {at:04} is odd, mean {level}.00 against", mean(rest)


def noisy_build(size, noise):
    """One build in five has a bad run."""
    level = rng.uniform(95_000, 105_000)
    runs = [(int(level * rng.lognormvariate(0, noise)), rng.randrange(3000)) for _ in range(size)]
    if runs and rng.random() < 0.2:
        runs[rng.randrange(size)] = rng.choice([(int(level * 1.5), 0), (int(level), 50_000)])
    return runs


def run(*arguments):
    """Returns the exit code, the parts of the output, and the seconds of CPU that it took."""
    start = os.times().children_user
    command = [os.environ["PROGRAM"], *arguments]
    result = subprocess.run(command, capture_output=True, encoding="utf-8", timeout=60)
    assert not result.stderr, result.stderr
    return result.returncode, result.stdout.split("\n\n"), os.times().children_user - start


suite = {}
for number in range(1000):
    name, noise = f"b{number:03}", rng.choice([0.005, 0.02, 0.05, 0.3])
    sizes = (2100, 3) if number == 0 else (rng.randrange(16), rng.randrange(1, 16))
    suite[name] = {folder: noisy_build(size, noise) for folder, size in zip("ab", sizes)}
    for folder, runs in suite[name].items():
        os.makedirs(f"{folder}/{name}")
        for at, (level, swing) in enumerate(runs):
            with open(f"{folder}/{name}/{at:04}", "w") as file:
                file.write(f"{level - swing}\n{level + swing}\n" * 4)

for old, new in ("ab", "ba"):
    expected_rows, expected_odd = [], []
    for name, builds in suite.items():
        if row := cells([builds[old], builds[new]]):
            expected_rows.append([name, *row])
            expected_odd += odd_lines(name, "old", builds[old])
            expected_odd += odd_lines(name, "new", builds[new])
    assert len(expected_rows) > 700 and len(expected_odd) > 50

    plain_code, plain_parts, plain_seconds = run(old, new, "--runs")
    code, (verdicts, table, odd, details), seconds = run(old, new, "--runs", "--plan")
    assert (code, [verdicts, details]) == (plain_code, plain_parts)
    assert seconds - plain_seconds <= 2, (seconds, plain_seconds)

    rows, odd = table.splitlines()[1:], odd.splitlines()
    assert (len(rows), len(odd)) == (len(expected_rows), len(expected_odd))
    for line, expected in zip(rows, expected_rows):
        assert re.split("  +", line) == expected, (line, expected)
    for line, (words, others) in zip(odd, expected_odd):
        printed_words, figure = line.rsplit(" ", 1)
        assert printed_words == words and abs(float(figure) - others) <= 0.00501, (line, others)
