#!/usr/bin/env python3
"""Runs the built program on real sizes, and checks what it prints against the rules.

This reads only the output, and shares no code with the program.
"""
import re
import sys

sys.dont_write_bytecode = True
import program


def runs(lines):
    """Returns (line number, start, text) for each run of white squares."""
    return [(i, m.start(), m[0]) for i, line in enumerate(lines) for m in re.finditer("[^#]+", line)]


def needs_balance(width, height, symmetry, answers):
    lengths = [len(answer) for answer in answers]
    odd = [length for length in set(lengths) if lengths.count(length) % 2]
    has_middle = len(odd) == 1 and height % 2 and (symmetry != "rotational" or odd[0] % 2 == width % 2)
    return symmetry in ("rotational", "flip", "both") and (not odd or has_middle)


def check_pattern(pattern, width, height, symmetry, shortest, words, answers):
    rows = pattern.rows
    assert len(rows) == height and all(len(row) == width for row in rows + pattern.labels)
    across, down = runs(rows), runs(["".join(column) for column in zip(*rows)])
    white = {(x, y) for y in range(height) for x in range(width) if rows[y][x] != "#"}

    assert all(len(text) >= shortest for _, _, text in across + down)
    assert sorted(text for _, _, text in across if text.strip(".")) == sorted(answers)

    reached, waiting = set(), [min(white)]
    while waiting:
        x, y = waiting.pop()
        if (x, y) in white and (x, y) not in reached:
            reached.add((x, y))
            waiting += [(x - 1, y), (x + 1, y), (x, y - 1), (x, y + 1)]
    assert reached == white

    turned = {(width - 1 - x, height - 1 - y) for x, y in white}
    mirrored = {(width - 1 - x, y) for x, y in white}
    flipped = {(x, height - 1 - y) for x, y in white}
    images = dict(rotational=[turned], mirror=[mirrored], flip=[flipped], both=[mirrored, flipped], free=[])
    assert all(image == white for image in images[symmetry])

    if needs_balance(width, height, symmetry, answers):
        theme = {(x, y) for x, y in white if rows[y][x] != "."}
        assert theme == {(width - 1 - x if symmetry == "rotational" else x, height - 1 - y) for x, y in theme}

    starts = sorted({(y, x) for y, x, _ in across} | {(y, x) for x, y, _ in down})
    numbers = [((y, x), int(label)) for y, labels in enumerate(pattern.labels)
               for x, label in enumerate(labels) if label.isdigit()]
    assert numbers == [(start, i + 1) for i, start in enumerate(starts)]

    assert pattern.listing == [f"  {starts.index((y, x)) + 1}-Across: {text} ({len(text)})"
                               for y, x, text in across if text.strip(".")]

    assert pattern.words == len(across + down) and words[0] <= pattern.words <= words[1]
    assert pattern.long_entries == sum(len(text) >= 8 and text not in answers for _, _, text in across + down)
    assert pattern.blacks == width * height - len(white)


def check_request(width, height, symmetry, shortest, words, lengths, effort=100, most_blacks=None):
    """Returns how many long entries and narrow passages the best pattern has."""
    answers = [chr(ord("A") + i) * length for i, length in enumerate(lengths)]
    arguments = program.arguments_for(width, height, symmetry, shortest, words, answers, effort)
    patterns, _ = program.run(arguments + ([] if most_blacks is None else [f"--most-blacks={most_blacks}"]))
    for pattern in patterns:
        check_pattern(pattern, width, height, symmetry, shortest, words, answers)
        assert most_blacks is None or pattern.blacks <= most_blacks
    flaws = [pattern.flaws for pattern in patterns]
    assert flaws and flaws == sorted(flaws)
    return flaws[0]


if __name__ == "__main__":
    # These ordinary requests have flawless patterns, which the default effort should find.
    assert check_request(15, 15, "rotational", 3, (72, 78), [11, 13, 13, 11], effort=500) == 0
    assert check_request(15, 15, "rotational", 3, (74, 78), [15, 15, 15, 15], effort=500) == 0
    assert check_request(21, 21, "rotational", 3, (130, 140), [12, 12, 14, 14], effort=500) == 0

    # These have an answer for the middle row. The first is the editor's TABLOID.
    assert check_request(15, 15, "rotational", 3, (72, 78), [10, 11, 7, 11, 10], effort=500) == 0
    assert check_request(15, 15, "rotational", 3, (72, 78), [10, 11, 13, 11, 10], effort=500) == 0
    check_request(15, 15, "flip", 3, (72, 78), [9, 10, 12, 10, 9])

    # A long one leaves the rows beside it few words too, and the rest have to make up for that.
    check_request(15, 15, "flip", 3, (76, 78), [11, 15, 11], effort=500)
    check_request(25, 25, "both", 3, (187, 195), [25], effort=500)

    check_request(15, 15, "rotational", 3, (72, 78), [9, 10, 11, 12])
    check_request(15, 16, "rotational", 4, (60, 72), [10, 10, 15, 15])
    check_request(15, 15, "mirror", 3, (72, 78), [9, 11, 13, 15])
    check_request(16, 15, "flip", 3, (76, 82), [11, 11, 16, 16])
    check_request(15, 15, "both", 3, (72, 78), [9, 9, 15, 15])
    check_request(15, 15, "free", 3, (76, 76), [9, 10, 11, 12])

    # These word counts are so high that the first rounds find nothing.
    check_request(15, 18, "flip", 2, (119, 125), [2, 13, 6, 4])
    check_request(25, 16, "both", 3, (153, 153), [5, 11, 5, 11])

    # This has an answer in every row, and so more letters than any other request can.
    check_request(25, 25, "rotational", 3, (50, 50), [25] * 25)

    # This has the most legal rows and the most steps.
    check_request(25, 25, "free", 2, (190, 220), [25, 20, 15, 15])

    # Without a limit, the first pattern for each of these has more black squares.
    assert check_request(15, 15, "rotational", 3, (72, 78), [10, 11, 13, 11, 10], 500, most_blacks=40) <= 2
    assert check_request(15, 15, "rotational", 3, (72, 78), [14, 13, 13, 13, 14], 500, most_blacks=40) <= 4
    assert check_request(21, 21, "rotational", 3, (134, 140), [15, 17, 11, 17, 15], 1000, most_blacks=74) == 0
    assert check_request(25, 25, "rotational", 3, (190, 200), [20, 15, 15, 20], 500, most_blacks=96) <= 4
    check_request(15, 15, "mirror", 3, (72, 78), [11, 13, 15, 9], most_blacks=32)
    check_request(15, 15, "flip", 3, (72, 78), [9, 10, 12, 10, 9], most_blacks=34)
    check_request(15, 15, "both", 3, (72, 78), [9, 9, 15, 15], most_blacks=32)
    check_request(25, 25, "free", 2, (190, 220), [25, 20, 15, 15], most_blacks=85)

    # No grid with so many words has fewer.
    check_request(15, 15, "rotational", 3, (72, 78), [], most_blacks=21)
