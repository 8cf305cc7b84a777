#!/usr/bin/env python3
"""Checks the built program, $PROGRAM, against a slow model that shares nothing with it.

The model works to 50 digits, and rounds by searching a list of all the half floats. So it would
also notice an input for which double precision isn't enough to find the correctly rounded value.
"""
import bisect
import collections
import decimal
import functools
import io
import itertools
import json
import math
import os
import random
import re
import struct
import subprocess
from decimal import Decimal

decimal.setcontext(decimal.Context(prec=50, traps=[]))

FUNCTIONS = {
    "exp": lambda x: x.exp(),
    "rsqrt": lambda x: 1 / x.sqrt(),
    "sigmoid": lambda x: 1 / (1 + (-x).exp()),
}
SECTIONS = ["normal", "zeros", "subnormals", "infinities", "nans", "overflow"]
PATTERNS = range(65536)
VALUES = [struct.unpack("<e", struct.pack("<H", bits))[0] for bits in PATTERNS]
PLACES = {v: i for i, v in enumerate(sorted({v for v in VALUES if not math.isnan(v)}))}

# IEEE 754 rounds as if infinity were the next number, 65,536.
LADDER = [Decimal(v) for v in VALUES[:0x7C00]] + [Decimal(65536)]
MIDPOINTS = [(low + high) / 2 for low, high in zip(LADDER, LADDER[1:])]


def nearest(exact):
    if exact.is_nan():
        return 0x7E00
    bits = bisect.bisect_left(MIDPOINTS, abs(exact))
    if bits % 2 == 1 and abs(exact) == MIDPOINTS[bits]:
        bits += 1
    return bits + (0x8000 if exact.is_signed() else 0)


def error(returned, expected):
    """A NaN mismatch is an infinite error here."""
    a, b = VALUES[returned], VALUES[expected]
    if math.isnan(a) or math.isnan(b):
        return 0 if math.isnan(a) and math.isnan(b) else math.inf
    return 0 if returned == expected else max(1, abs(PLACES[a] - PLACES[b]))


def section(x, y):
    if math.isinf(x):
        return "infinities"
    if math.isnan(x) or math.isnan(y):
        return "nans"
    if x != 0 and math.isinf(y):
        return "overflow"
    if 0 < abs(x) < 2**-14 or 0 < abs(y) < 2**-14:
        return "subnormals"
    return "zeros" if x == 0 or y == 0 else "normal"


def error_text(size):
    return "NaN mismatch" if size == math.inf else f"{size:,} ulp"


def bucket_text(size):
    if size in (0, 1, math.inf):
        return error_text(size)
    low = 2 ** int(math.log2(size))
    return f"{low:,}-{2 * low - 1:,} ulp"


def attempt(*arguments):
    return subprocess.run([os.environ["PROGRAM"], *arguments], capture_output=True, text=True)


def run(*arguments, exit_code=0):
    done = attempt(*arguments)
    assert (done.returncode, done.stderr) == (exit_code, ""), (arguments, done)
    return done.stdout


# A saved report, with the model's own error for each of its results.
Sweep = collections.namedtuple("Sweep", "name results errors")


def measure(name, results, expected):
    return Sweep(name, results, [error(results[bits], expected[bits]) for bits in PATTERNS])


def save(name, function, results):
    with open(f"{name}.json", "w") as file:
        json.dump({"kernel": name, "function": function, "results": results}, file)


def check_reference(function, expected):
    """The program has to find no error in the model's own answers."""
    save("model", function, expected)
    rows = run("compare", "model.json", "model.json").split("\n\n")[1].splitlines()[1:]
    assert len(rows) == len(SECTIONS), rows
    for row in rows:
        assert re.split("  +", row)[1] in ("0 ulp", "-"), (function, row)


def check_section(text, name, inputs, errors):
    heading = f"{name}: {len(inputs):,} inputs"
    worst = max(inputs, key=errors.__getitem__, default=None)
    if worst is None:
        heading += "\n"
    elif errors[worst] == 0:
        heading += ", all correct\n"
    else:
        heading += f", worst {error_text(errors[worst])}\n  input 0x{worst:04x} "
    assert (text + "\n").startswith(heading), (heading, text)

    histogram = collections.Counter(map(bucket_text, sorted(errors[bits] for bits in inputs)))
    shown = re.findall(r"^ +(\S+ \S+) +([\d,]+)  #+$", text, re.MULTILINE)
    assert shown == [(label, f"{count:,}") for label, count in histogram.items()], text


def check_kernel(kernel, answers):
    report = run("check", kernel, "--save", f"{kernel}.json")
    with open(f"{kernel}.json") as file:
        saved = json.load(file)
    expected = answers[saved["function"]]
    sweep = measure(kernel, saved["results"], expected)
    check_report(report, sweep.errors, expected)
    return saved["function"], sweep


def check_report(report, errors, expected):
    _, summary, *parts = report.split("\n\n")
    sections = [section(VALUES[bits], VALUES[expected[bits]]) for bits in PATTERNS]

    worst = max(PATTERNS, key=errors.__getitem__)
    heading = f"Worst error: {error_text(errors[worst])}"
    if errors[worst] > 0:
        heading += f", in {sections[worst]}\n  input      0x{worst:04x} "
    assert summary.startswith(heading), (heading, summary)

    for name, text in zip(SECTIONS, parts, strict=True):
        check_section(text, name, [bits for bits in PATTERNS if sections[bits] == name], errors)


def count_text(count):
    return "1 input" if count == 1 else f"{count:,} inputs"


def verdict_lines(earlier, later, expected):
    worse = [bits for bits in PATTERNS if later.errors[bits] > earlier.errors[bits]]
    if not worse:
        return ["No regression: no input got worse."]

    lines = [f"Regression: {count_text(len(worse))} got worse."]
    for bits in sorted(worse, key=lambda bits: (-later.errors[bits], bits))[:10]:
        # Any NaN will do for the right answer.
        answer = "NaN" if math.isnan(VALUES[expected[bits]]) else f"0x{expected[bits]:04x}"
        lines.append(
            f"  {error_text(earlier.errors[bits])} -> {error_text(later.errors[bits])}: "
            f"input 0x{bits:04x}, returned 0x{later.results[bits]:04x}, expected {answer}"
        )
    if len(worse) > 10:
        lines.append(f"  and {len(worse) - 10:,} more, with no larger errors")
    return lines


def table_row(name, inputs, earlier, later):
    pairs = [(earlier.errors[bits], later.errors[bits]) for bits in inputs]
    worst = [error_text(max(column)) for column in zip(*pairs)] or ["-", "-"]
    better = sum(now < before for before, now in pairs)
    worse = sum(now > before for before, now in pairs)
    return [name, *worst, f"{better:,}", f"{worse:,}"]


def section_members(expected):
    members = {name: [] for name in SECTIONS}
    for bits in PATTERNS:
        members[section(VALUES[bits], VALUES[expected[bits]])].append(bits)
    return members


def check_comparisons(function, expected, sweeps):
    """Compares each sweep with each other one, in both directions."""
    members = section_members(expected)
    for earlier, later in itertools.permutations(sweeps, 2):
        lines = verdict_lines(earlier, later, expected)
        exit_code = 1 if lines[0].startswith("Regression") else 0
        text = run("compare", f"{earlier.name}.json", f"{later.name}.json", exit_code=exit_code)
        heading, table, verdict = text.split("\n\n")
        assert heading == f"{function}: from {earlier.name} to {later.name}", text

        rows = [table_row(name, inputs, earlier, later) for name, inputs in members.items()]
        assert [re.split("  +", row) for row in table.splitlines()[1:]] == rows, (rows, text)

        verdict = re.sub(r"expected 0x\w{4} \(NaN\)", "expected NaN", verdict)
        assert re.sub(r" \(.*?\)", "", verdict).splitlines() == lines, (lines, text)


def damaged_sweeps(function, expected):
    """The right answers with one fault, a few faults, and faults everywhere."""
    rng = random.Random(function)
    for count in (1, 11, 65536):
        results = list(expected)
        for bits in rng.sample(PATTERNS, count):
            results[bits] ^= rng.choice([1, 2, 0x8000, rng.randrange(65536)])
        save(f"{function}-damaged-{count}", function, results)
        yield measure(f"{function}-damaged-{count}", results, expected)


def write(name, contents):
    with open(name, "wb") as file:
        file.write(contents)


def limits_verdict(limits, members, errors):
    """The text and the exit code. The limit of a bare item is under the name None."""
    text, total = "\nLimits\n", 0
    for name, inputs in members.items():
        limit = limits.get(name, limits.get(None, 0))
        if limit == "any":
            text += f"  {name}: no limit\n"
            continue
        over = sum(errors[bits] > limit for bits in inputs)
        text += f"  {name}: at most {limit:,} ulp, {over:,} over\n"
        total += over
    if total == 0:
        return text + "Within the limits.\n", 0
    return text + f"Over the limits: {count_text(total)}.\n", 1


def check_limits(function, expected, sweep):
    """Measures a raw file, with limits that are mostly at a section's worst error or just below."""
    write("results.bin", struct.pack("<65536H", *sweep.results))
    command = ["measure", function, "results.bin", "--raw"]
    report = run(*command)
    check_report(report, sweep.errors, expected)

    members = section_members(expected)
    rng = random.Random(sweep.name)
    for _ in range(6):
        limits = {}
        for name in rng.sample([None, *SECTIONS], rng.randint(1, 7)):
            worst = max((sweep.errors[bits] for bits in members.get(name, PATTERNS)), default=0)
            edge = min(worst, 65535)
            limits[name] = rng.choice([edge, edge, max(edge - 1, 0), edge // 2, "any"])
        items = ",".join(f"{name}={n}" if name else f"{n}" for name, n in limits.items())
        verdict, exit_code = limits_verdict(limits, members, sweep.errors)
        assert run(*command, "--limit", items, exit_code=exit_code) == report + verdict, items


NUMBER = rb"(?:0[xX])?([0-9a-fA-F]{4}|[0-9a-fA-F]{1,3}(?=[ \t]|\r?\n))"
COMMENT = rb"(?:#|//)[^\r\n]*"
LINE = re.compile(rb"[ \t]*(?:%b(?:[ \t]+%b)?[ \t]*)?(?:%b)?(?:\r?\n)?" % (NUMBER, NUMBER, COMMENT))


@functools.cache
def numbers_on(line):
    """The line keeps its line break. Returns None if it's bad."""
    match = LINE.fullmatch(line)
    return match and tuple(int(digits, 16) for digits in match.groups() if digits)


def numbered_lines(text):
    return enumerate(map(numbers_on, io.BytesIO(text)), 1)


def read_results(text):
    """The results in a text file, or else a pattern for the message that refuses it."""
    results, widths = {}, set()
    for number, numbers in numbered_lines(text):
        if numbers is None:
            return f": line {number}: "
        if numbers:
            widths.add(len(numbers))
            bits = numbers[0] if len(numbers) == 2 else len(results)
            if len(widths) > 1 or bits in results or bits not in PATTERNS:
                return f": line {number}: "
            results[bits] = numbers[-1]
    missing = [bits for bits in PATTERNS if bits not in results]
    if missing:
        return f": {count_text(len(missing))} (is|are) missing, .* 0x{missing[0]:04x}$"
    return [results[bits] for bits in PATTERNS]


def untidy_lines(rng, has_inputs):
    """Random results, written in every way that's allowed."""
    rows = [[bits, rng.randrange(65536)][not has_inputs :] for bits in PATTERNS]
    if has_inputs:
        rng.shuffle(rows)
    for row in rows:
        words = [rng.choice(["%x", "%04X", "0x%03x", "%#X"]) % number for number in row]
        is_short = len(words[-1].lower().removeprefix("0x")) < 4
        yield (
            rng.choice(["", "", " \t", "\n", "# 1\r\n"])
            + rng.choice([" ", "\t", " \t "]).join(words)
            + rng.choice(["", "", "\t", " #2" if is_short else "#2", " // 3 4"])
            + rng.choice(["\n", "\r\n"])
        ).encode()


def damaged_text(rng, lines):
    """Drops or repeats a line, changes a byte, or cuts the file short. It may still be good."""
    lines = list(lines)
    at = rng.choice([0, 1, rng.randrange(len(lines)), len(lines) - 1])
    line = lines[at]
    cut = rng.randrange(len(line))
    kind = rng.randrange(6)
    if kind == 0:
        lines[at] = rng.choice([b"", line + line, rng.choice(lines)])
    elif kind == 1:
        lines[at:] = [line[:cut]]
    else:
        byte = bytes([rng.choice(b"00fxg#/ \t\r\n\x0c\x00\xff")])
        lines[at] = line[:cut] + byte + line[cut + kind % 2 :]
    return b"".join(lines)


def check_measure(files, kernel, answer):
    """Measures the files, which are texts by name. The answer is the results or a refusal."""
    for name, text in files.items():
        write(name, text)
    write("results.json", b"null")
    done = attempt("measure", "exp", *files, "--save", "results.json")
    with open("results.json") as file:
        saved = json.load(file)
    if isinstance(answer, str):
        assert (done.returncode, done.stdout, saved) == (2, "", None), (answer, done)
        assert re.search(answer, done.stderr), (answer, done)
    else:
        assert (done.returncode, done.stderr) == (0, ""), done
        assert saved == {"kernel": kernel, "function": "exp", "results": answer}


def check_text(text):
    check_measure({"results.txt": text}, "results.txt", read_results(text))


def check_text_files():
    rng = random.Random(1)
    for has_inputs in (False, True):
        lines = list(untidy_lines(rng, has_inputs))
        assert len(read_results(b"".join(lines))) == 65536
        check_text(b"".join(lines))
        check_text(b"".join(lines) + b"# again\r" + lines[0])
        for _ in range(60):
            check_text(damaged_text(rng, lines))


def read_shards(files):
    """The results in several files, or else a pattern for the message that refuses them."""
    results, places = {}, {}
    for name, text in files.items():
        own = {}
        for number, numbers in numbered_lines(text):
            if numbers == ():
                continue
            if numbers is None or len(numbers) == 1:
                return f'"{name}": line {number}: '
            bits, returned = numbers
            if bits in own:
                return f'"{name}": line {number}: '
            if results.get(bits, returned) != returned:
                clash = f"input 0x{bits:04x} has 0x{returned:04x}, but 0x{results[bits]:04x}"
                return f'"{name}": line {number}: {clash} in {places[bits]}$'
            own[bits] = returned
            places.setdefault(bits, f'"{name}", line {number}')
        results.update(own)
    missing = [bits for bits in PATTERNS if bits not in results]
    if missing:
        return f": {count_text(len(missing))} (is|are) in no file, .* 0x{missing[0]:04x}$"
    return [results[bits] for bits in PATTERNS]


def check_shards():
    """Splits a run into shards that overlap, meet or leave a gap, and may damage one of them."""
    rng = random.Random(2)
    lines = list(untidy_lines(rng, True))
    outcomes = set()
    for _ in range(40):
        cuts = [0, *sorted(rng.choices(PATTERNS, k=rng.randint(1, 5))), 65536]
        shards = [
            lines[max(start - rng.choice([0, 0, 1, 1, 1, 50, 50, 9000, -1]), 0) : end]
            for start, end in zip(cuts, cuts[1:])
        ]
        rng.shuffle(shards)
        texts = [b"".join(shard) for shard in shards]
        at = rng.randrange(len(shards))
        if shards[at] and rng.random() < 0.5:
            texts[at] = damaged_text(rng, shards[at])
        stray = b"%x %04x" % (rng.randrange(65536), rng.randrange(65536))
        texts.insert(at, rng.choice([b"", b"", b"# idle", rng.choice(lines), stray]))

        files = {f"part{index}.txt": text for index, text in enumerate(texts)}
        answer = read_shards(files)
        check_measure(files, f"part0.txt and {len(files) - 1} more", answer)
        outcomes.add("good" if isinstance(answer, list) else "line" if "line" in answer else "gap")
    assert outcomes == {"good", "line", "gap"}, outcomes


def main():
    answers = {name: [nearest(f(Decimal(x))) for x in VALUES] for name, f in FUNCTIONS.items()}
    for function, expected in answers.items():
        check_reference(function, expected)
    checked = [check_kernel(line.split()[0], answers) for line in run("list").splitlines()]
    for function, expected in answers.items():
        sweeps = [sweep for kind, sweep in checked if kind == function]
        sweeps += damaged_sweeps(function, expected)
        check_comparisons(function, expected, sweeps)
        for sweep in sweeps:
            check_limits(function, expected, sweep)
    check_text_files()
    check_shards()


main()
