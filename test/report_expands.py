#!/usr/bin/env python3
# Runs the loops that --all prints, as Python, and checks that they give each instruction's addresses.
import os
import random
import re
import subprocess


def random_loops(rng, depth, start):
    """Yields the addresses of a nest whose inner counts may follow its outer loops."""
    levels = [(rng.randint(1, 8), rng.choice([0, 8, -8, 16, 800, -808, 2**63]), rng.randint(-1, 1))
              for _ in range(depth)]

    def run(level, address, extra):
        if level == depth:
            yield address % 2**64
            return
        count, stride, growth = levels[level]
        for i in range(count + extra):
            yield from run(level + 1, address + stride * i, extra + growth * i)

    return run(0, start, 0)


def run_printed(ranges, address, variables):
    if not ranges:
        yield eval(address, variables) % 2**64
        return
    name, low, high = ranges[0]
    for value in range(eval(low, variables), eval(high, variables)):
        yield from run_printed(ranges[1:], address, {**variables, name: value})


def expand_report(report):
    found = {}
    for line in report.split("busiest instruction first\n")[1].splitlines():
        if line.startswith("0x"):
            addresses = found.setdefault(int(line.split()[0], 16), [])
        elif line.startswith("  irregular:"):
            addresses += [int(word, 16) for word in line.split()[1:]]
        elif line:
            loops, address = line.removeprefix("  for ").split(": ")
            ranges = re.findall(r"(\w+) in ([^.]+)\.\.([^,]+)", loops)
            addresses += run_printed(ranges, compile(address, "formula", "eval"), {})
    return found


rng = random.Random(1)
expected = {}
for pc in range(300):
    addresses = []
    for _ in range(rng.randint(1, 5)):
        addresses += random_loops(rng, rng.randint(0, 4), 8 * rng.randint(0, 3))
    expected[pc] = addresses

turns = [pc for pc, addresses in expected.items() for _ in addresses]
rng.shuffle(turns)
left = {pc: iter(addresses) for pc, addresses in expected.items()}
trace = "".join(f"{pc:x} {'RWM'[pc % 3]} {next(left[pc]):x} 8\n" for pc in turns)


def strides(*options):
    command = [os.environ["PROGRAM"], *options]
    return subprocess.run(command, input=trace, text=True, stdout=subprocess.PIPE, check=True).stdout


for repeats in ["3", "4", "6"]:
    assert expand_report(strides("--all", "--min-repeats", repeats)) == expected, repeats
    assert strides("--expand", "--min-repeats", repeats) == trace, repeats

# With --only, a selected instruction's part of the report is the same, and the others' are gone.
whole = strides("--all").split("busiest instruction first\n")[1].strip().split("\n\n")
for low, high in [(0, 1), (17, 140), (299, 2**64 - 1)]:
    only = f"--only={low:x}..{high:#x}"
    parts = strides("--all", only).split("busiest instruction first\n")[1].strip().split("\n\n")
    assert parts == [part for part in whole if low <= int(part.split()[0], 16) < high], only
    lines = [line for line in trace.splitlines(True) if low <= int(line.split()[0], 16) < high]
    assert strides("--expand", only) == "".join(lines), only
