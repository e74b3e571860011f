#!/usr/bin/env python3
"""Compares the values that $PROGRAM shows as read with a separate, plain fixed-column reader."""
import os
import random
import re
import subprocess
from decimal import Decimal

# For each name: the integer fields, the real fields, and whether it can be continued.
LINE_TYPES = {
    "JOINT": (1, 3, False),
    "PIN  ": (1, 0, False),
    "BEAM ": (3, 2, True),
    "PLATE": (5, 3, False),
    "LOAD ": (1, 3, True),
}
INTEGER = r"([+-]?\d+)()()"
REAL = r"([+-]?(?:\d+\.?\d*|\.\d+))(?:[Ee]([+-]?\d+)|([+-]\d+))?"


def read_field(text, pattern):
    match = re.fullmatch(pattern, text.lstrip(" ").replace(" ", "0") or "0")
    return Decimal(f"{match[1]}E{match[2] or match[3] or 0}") if match else "error"


def read_fields(card, start, count, width, pattern):
    starts = range(start, start + count * width, width)
    return [read_field(card[at:at + width], pattern) for at in starts]


def read_model(lines):
    readings = {}
    is_continuation = False
    for number, line in enumerate(lines, 1):
        card = line.ljust(64)
        if card[0] == "*" or not card.strip():
            continue
        readings[number] = []
        if is_continuation:
            readings[number] = read_fields(card, 10, 3, 10, REAL)
            is_continuation = False
        elif card[:5] in LINE_TYPES:
            integers, reals, can_continue = LINE_TYPES[card[:5]]
            readings[number] += read_fields(card, 5, integers, 5, INTEGER)
            readings[number] += read_fields(card, 5 + 5 * integers, reals, 10, REAL)
            is_continuation = can_continue and card[63] == "&"
    return readings


def random_line():
    name = random.choice([*LINE_TYPES, *LINE_TYPES, "&    ", " LOAD", "*"])
    alphabet = random.choice(["0123456789   ", " " * 20 + "0123456789..-", "      01259..+-Ee\tx"])
    line = name + "".join(random.choices(alphabet, k=random.randrange(70)))
    return line[:63].ljust(63) + "&" if random.random() < 0.2 else line


def shown(command, pattern):
    run = subprocess.run([os.environ["PROGRAM"], command, "in"], capture_output=True, encoding="utf-8")
    assert run.returncode == {"show": 0, "check": 1}[command], run.stderr
    return {
        int(number): [
            value if value == "error" else Decimal(value) for value in re.findall(r"=(\S+)", values)
        ]
        for number, values in re.findall(pattern, run.stdout, re.MULTILINE)
    }


random.seed(1)
lines = [random_line() for _ in range(50_000)]
with open("in", "w") as file:
    file.write("\n".join(lines))

expected = read_model(lines)
by_show = shown("show", r"^(\d+): (.*)")
by_check = shown("check", r"^in:(\d+): .*\n(?:  fields .*\n)?  typed .*\n  read (.*)")
assert by_show.keys() == expected.keys()
assert len(by_check) > len(expected) * 0.9
for number, values in [*by_show.items(), *by_check.items()]:
    assert values == expected[number], (lines[number - 1], values, expected[number])
