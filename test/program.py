"""Runs the built program for the other scripts, and splits what it prints into patterns."""
import os
import re
import subprocess
import tempfile


class Pattern:
    """One pattern as it was printed. Nothing here is checked, or worked out from the squares."""

    def __init__(self, heading, picture, listing):
        _, self.words, self.long_entries, self.passages, self.blacks = map(int, re.findall(r"\d+", heading))
        self.flaws = self.long_entries + self.passages
        self.lines = picture.splitlines()
        self.listing = listing.splitlines()

        # Each line has a row's squares, and then as many labels with its clue numbers.
        cells = [line.split() for line in self.lines]
        self.rows = ["".join(row[:len(row) // 2]) for row in cells]
        self.labels = [row[len(row) // 2:] for row in cells]


def arguments_for(width, height, symmetry, shortest, words, answers, effort):
    return [f"--size={width}x{height}", f"--symmetry={symmetry}", f"--shortest={shortest}",
            f"--words={words[0]}-{words[1]}", f"--effort={effort}", *answers]


def run(arguments, sketch=None, exit_codes=(0,)):
    """Returns the patterns and the whole output. A sketch is a list of lines."""
    print(" ".join(arguments), *sketch or [], sep="\n", flush=True)
    with tempfile.NamedTemporaryFile("w") as file:
        print(*sketch or [], sep="\n", file=file, flush=True)
        command = [os.environ["PROGRAM"], *arguments] + ([f"--sketch={file.name}"] if sketch else [])
        done = subprocess.run(command, stdout=subprocess.PIPE, text=True)
    assert done.returncode in exit_codes

    printed = re.findall(r"(Pattern .*)\n\n((?:.+\n)+)\n((?:  .+\n)*)", done.stdout)
    assert len(printed) == done.stdout.count("Pattern ")
    return [Pattern(*parts) for parts in printed], done.stdout
