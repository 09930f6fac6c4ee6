#!/usr/bin/env python3
"""Runs the built program on sketches of real sizes, and checks what it prints against them."""
import re
import sys

sys.dont_write_bytecode = True
import program
from requests import check_pattern

THEME = ["LETTERPRESS", "BREAKINGNEWS", "FRONTPAGEADS", "COPYEDITORS"]
SUNDAY = [letter * length for letter, length in zip("ABCDE", [15, 17, 11, 17, 15])]


def run(side, symmetry, words, answers, lines=None, shortest=3, effort=500):
    """Returns the best pattern's printed lines and flaws, and whether the search was complete."""
    request = (side, side, symmetry, shortest, words, answers)
    patterns, output = program.run(program.arguments_for(*request, effort), sketch=lines)
    for pattern in patterns:
        check_pattern(pattern, *request)
        for drawn, row in zip(rows_of(lines or []), pattern.rows):
            assert re.fullmatch(drawn.replace(".", "[^#]").replace("?", "."), row)
            assert all(f"#{m[0]}#" == f"#{row}#"[m.start():m.end() + 2] for m in re.finditer(r"\w+", drawn))
    return patterns[0].lines, patterns[0].flaws, output.endswith("for this sketch ranks higher.\n")


def rows_of(lines):
    """Returns the squares of a sketch's lines, which may be those of a printed pattern."""
    return [line.strip().split("    ")[0].replace(" ", "") for line in lines]


def rubbed_out(lines, is_kept, keeps_letters):
    """Leaves just some squares of a printed pattern, and either all of its letters or none."""
    def mark(x, y, square):
        if square.isalpha() and keeps_letters:
            return square
        return "?" if not is_kept(x, y) else "#" if square == "#" else "."

    return ["".join(mark(x, y, square) for x, square in enumerate(row)) for y, row in enumerate(rows_of(lines))]


def check_redrawing(side, symmetry, words, answers):
    request, middle = (side, symmetry, words, answers), side // 2
    printed, flaws, _ = run(*request)
    assert run(*request, printed) == (printed, flaws, True)

    for keeps_letters in (False, True):
        # A corner and its opposite get a complete search, which can't do worse than what was there.
        corners = rubbed_out(printed, lambda x, y: max(x, y) >= 5 and min(x, y) < side - 5, keeps_letters)
        _, new_flaws, is_complete = run(*request, corners)
        assert is_complete and new_flaws <= flaws

        # The middle is filled last, but drawing there mustn't keep a pattern from being found.
        run(*request, rubbed_out(printed, lambda x, y: abs(y - middle) <= 1, keeps_letters))
        run(*request, rubbed_out(printed, lambda x, y: abs(x - middle) + abs(y - middle) <= 4, keeps_letters))


check_redrawing(15, "rotational", (72, 78), THEME)
check_redrawing(15, "flip", (72, 78), THEME)
check_redrawing(15, "free", (72, 78), THEME)
check_redrawing(15, "mirror", (72, 78), SUNDAY[2:3] + ["FRONTPAGE", "BREAKINGSTORY"])
check_redrawing(21, "rotational", (134, 140), SUNDAY)

# The editor's two pinned answers, with three more to be placed around them.
pinned = ["?" * 15] * 15
pinned[2], pinned[5] = "LETTERPRESS????", "????FRONTPAGES?"
answers = ["LETTERPRESS", "FRONTPAGES", "TABLOID", "COPYEDITORS", "CITYEDITOR"]
assert run(15, "rotational", (72, 78), answers, pinned)[1] == 0

# This has the most legal rows and the most steps, and no two of its rows or columns are alike.
diagonal = ["?" * y + "." + "?" * (24 - y) for y in range(25)]
run(25, "free", (190, 220), ["A" * 20, "B" * 15], diagonal, shortest=2, effort=100)
