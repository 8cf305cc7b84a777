#!/usr/bin/env python3
"""Checks the built program, $PROGRAM, against a slow model that shares nothing with it.

The model works to 50 digits, and rounds by searching a list of all the half floats. So it would
also notice an input for which double precision isn't enough to find the correctly rounded value.
"""
import bisect
import collections
import decimal
import itertools
import json
import math
import os
import random
import re
import struct
import subprocess
from decimal import Decimal

decimal.setcontext(decimal.Context(prec=50, traps=[]))

FUNCTIONS = {
    "exp": lambda x: x.exp(),
    "rsqrt": lambda x: 1 / x.sqrt(),
    "sigmoid": lambda x: 1 / (1 + (-x).exp()),
}
SECTIONS = ["normal", "zeros", "subnormals", "infinities", "nans", "overflow"]
PATTERNS = range(65536)
VALUES = [struct.unpack("<e", struct.pack("<H", bits))[0] for bits in PATTERNS]
PLACES = {v: i for i, v in enumerate(sorted({v for v in VALUES if not math.isnan(v)}))}

# IEEE 754 rounds as if infinity were the next number, 65,536.
LADDER = [Decimal(v) for v in VALUES[:0x7C00]] + [Decimal(65536)]
MIDPOINTS = [(low + high) / 2 for low, high in zip(LADDER, LADDER[1:])]


def nearest(exact):
    if exact.is_nan():
        return 0x7E00
    bits = bisect.bisect_left(MIDPOINTS, abs(exact))
    if bits % 2 == 1 and abs(exact) == MIDPOINTS[bits]:
        bits += 1
    return bits + (0x8000 if exact.is_signed() else 0)


def error(returned, expected):
    """A NaN mismatch is an infinite error here."""
    a, b = VALUES[returned], VALUES[expected]
    if math.isnan(a) or math.isnan(b):
        return 0 if math.isnan(a) and math.isnan(b) else math.inf
    return 0 if returned == expected else max(1, abs(PLACES[a] - PLACES[b]))


def section(x, y):
    if math.isinf(x):
        return "infinities"
    if math.isnan(x) or math.isnan(y):
        return "nans"
    if x != 0 and math.isinf(y):
        return "overflow"
    if 0 < abs(x) < 2**-14 or 0 < abs(y) < 2**-14:
        return "subnormals"
    return "zeros" if x == 0 or y == 0 else "normal"


def error_text(size):
    return "NaN mismatch" if size == math.inf else f"{size:,} ulp"


def bucket_text(size):
    if size in (0, 1, math.inf):
        return error_text(size)
    low = 2 ** int(math.log2(size))
    return f"{low:,}-{2 * low - 1:,} ulp"


def run(*arguments, exit_code=0):
    done = subprocess.run([os.environ["PROGRAM"], *arguments], capture_output=True, text=True)
    assert (done.returncode, done.stderr) == (exit_code, ""), (arguments, done)
    return done.stdout


# A saved report, with the model's own error for each of its results.
Sweep = collections.namedtuple("Sweep", "name results errors")


def measure(name, results, expected):
    return Sweep(name, results, [error(results[bits], expected[bits]) for bits in PATTERNS])


def save(name, function, results):
    with open(f"{name}.json", "w") as file:
        json.dump({"kernel": name, "function": function, "results": results}, file)


def check_reference(function, expected):
    """The program has to find no error in the model's own answers."""
    save("model", function, expected)
    rows = run("compare", "model.json", "model.json").split("\n\n")[1].splitlines()[1:]
    assert len(rows) == len(SECTIONS), rows
    for row in rows:
        assert re.split("  +", row)[1] in ("0 ulp", "-"), (function, row)


def check_section(text, name, inputs, errors):
    heading = f"{name}: {len(inputs):,} inputs"
    worst = max(inputs, key=errors.__getitem__, default=None)
    if worst is None:
        heading += "\n"
    elif errors[worst] == 0:
        heading += ", all correct\n"
    else:
        heading += f", worst {error_text(errors[worst])}\n  input 0x{worst:04x} "
    assert (text + "\n").startswith(heading), (heading, text)

    histogram = collections.Counter(map(bucket_text, sorted(errors[bits] for bits in inputs)))
    shown = re.findall(r"^ +(\S+ \S+) +([\d,]+)  #+$", text, re.MULTILINE)
    assert shown == [(label, f"{count:,}") for label, count in histogram.items()], text


def check_kernel(kernel, answers):
    _, summary, *parts = run("check", kernel, "--save", f"{kernel}.json").split("\n\n")
    with open(f"{kernel}.json") as file:
        saved = json.load(file)
    expected = answers[saved["function"]]
    sweep = measure(kernel, saved["results"], expected)
    errors = sweep.errors
    sections = [section(VALUES[bits], VALUES[expected[bits]]) for bits in PATTERNS]

    worst = max(PATTERNS, key=errors.__getitem__)
    heading = f"Worst error: {error_text(errors[worst])}"
    if errors[worst] > 0:
        heading += f", in {sections[worst]}\n  input      0x{worst:04x} "
    assert summary.startswith(heading), (heading, summary)

    for name, text in zip(SECTIONS, parts, strict=True):
        check_section(text, name, [bits for bits in PATTERNS if sections[bits] == name], errors)
    return saved["function"], sweep


def count_text(count):
    return "1 input" if count == 1 else f"{count:,} inputs"


def verdict_lines(earlier, later, expected):
    worse = [bits for bits in PATTERNS if later.errors[bits] > earlier.errors[bits]]
    if not worse:
        return ["No regression: no input got worse."]

    lines = [f"Regression: {count_text(len(worse))} got worse."]
    for bits in sorted(worse, key=lambda bits: (-later.errors[bits], bits))[:10]:
        # Any NaN will do for the right answer.
        answer = "NaN" if math.isnan(VALUES[expected[bits]]) else f"0x{expected[bits]:04x}"
        lines.append(
            f"  {error_text(earlier.errors[bits])} -> {error_text(later.errors[bits])}: "
            f"input 0x{bits:04x}, returned 0x{later.results[bits]:04x}, expected {answer}"
        )
    if len(worse) > 10:
        lines.append(f"  and {len(worse) - 10:,} more, with no larger errors")
    return lines


def table_row(name, inputs, earlier, later):
    pairs = [(earlier.errors[bits], later.errors[bits]) for bits in inputs]
    worst = [error_text(max(column)) for column in zip(*pairs)] or ["-", "-"]
    better = sum(now < before for before, now in pairs)
    worse = sum(now > before for before, now in pairs)
    return [name, *worst, f"{better:,}", f"{worse:,}"]


def check_comparisons(function, expected, sweeps):
    """Compares each sweep with each other one, in both directions."""
    members = {name: [] for name in SECTIONS}
    for bits in PATTERNS:
        members[section(VALUES[bits], VALUES[expected[bits]])].append(bits)

    for earlier, later in itertools.permutations(sweeps, 2):
        lines = verdict_lines(earlier, later, expected)
        exit_code = 1 if lines[0].startswith("Regression") else 0
        text = run("compare", f"{earlier.name}.json", f"{later.name}.json", exit_code=exit_code)
        heading, table, verdict = text.split("\n\n")
        assert heading == f"{function}: from {earlier.name} to {later.name}", text

        rows = [table_row(name, inputs, earlier, later) for name, inputs in members.items()]
        assert [re.split("  +", row) for row in table.splitlines()[1:]] == rows, (rows, text)

        verdict = re.sub(r"expected 0x\w{4} \(NaN\)", "expected NaN", verdict)
        assert re.sub(r" \(.*?\)", "", verdict).splitlines() == lines, (lines, text)


def damaged_sweeps(function, expected):
    """The right answers with one fault, a few faults, and faults everywhere."""
    rng = random.Random(function)
    for count in (1, 11, 65536):
        results = list(expected)
        for bits in rng.sample(PATTERNS, count):
            results[bits] ^= rng.choice([1, 2, 0x8000, rng.randrange(65536)])
        save(f"{function}-damaged-{count}", function, results)
        yield measure(f"{function}-damaged-{count}", results, expected)


def main():
    answers = {name: [nearest(f(Decimal(x))) for x in VALUES] for name, f in FUNCTIONS.items()}
    for function, expected in answers.items():
        check_reference(function, expected)
    checked = [check_kernel(line.split()[0], answers) for line in run("list").splitlines()]
    for function, expected in answers.items():
        sweeps = [sweep for kind, sweep in checked if kind == function]
        check_comparisons(function, expected, sweeps + list(damaged_sweeps(function, expected)))


main()
