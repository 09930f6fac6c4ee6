#!/usr/bin/env python3
"""Checks on real sizes that --lopsided and --most-blacks never cost the editor a pattern."""
import re
import sys

sys.dont_write_bytecode = True
import program


def ranks(arguments):
    """Returns each printed pattern's flaws, crowding, black squares and lone answers."""
    patterns, _ = program.run(arguments, exit_codes=(0, 1, 3))
    found = []
    for pattern in patterns:
        rows = pattern.rows
        width, height = len(rows[0]), len(rows)
        slots = {(y, *m.span()) for y, row in enumerate(rows) for m in re.finditer(r"\w+", row)}
        ys = {y for y, _, _ in slots}
        crowding = sum(not 2 <= y < height - 2 for y in ys) + sum(y - 1 in ys for y in ys)

        # Each request here is rotational.
        lone = sum((height - 1 - y, width - end, width - start) not in slots - {(y, start, end)}
                   for y, start, end in slots)
        found.append((pattern.flaws, crowding, pattern.blacks, lone))
    assert found == sorted(found)
    return found


def check_adding(request, is_lopsided=False, most_blacks=None):
    """Returns how many flaws the best pattern has, once the options have been added."""
    options = ["--lopsided"] * is_lopsided + [f"--most-blacks={most_blacks}"] * (most_blacks is not None)
    before = [rank for rank in ranks(request) if most_blacks is None or rank[2] <= most_blacks]
    after = ranks(request + options)
    assert len(after) >= len(before) and all(new <= old for new, old in zip(after, before))
    return after[0][0]


FIVE = ["--words=72-78", "student papers", "campus reports", "front pages", "city editor", "letters to desk"]
FOUR = ["--words=76-80", "student papers", "headlines", "campus reports", "deadlines"]

assert check_adding(FIVE, is_lopsided=True) == 0
assert check_adding(["--size=21", "--words=120-144"], most_blacks=200) == 0
assert check_adding(FOUR, most_blacks=53) == 0
assert check_adding(FIVE, is_lopsided=True, most_blacks=60) == 0
assert check_adding(FOUR, is_lopsided=True, most_blacks=53) == 0

# This has the most legal rows, and takes all four searches.
LARGEST = ["--size=25", "--shortest=2", "--words=190-220", "--effort=100", *("A" * n for n in (20, 15, 15, 20))]
check_adding(LARGEST, is_lopsided=True, most_blacks=100)
