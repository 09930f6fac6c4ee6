#!/usr/bin/env python3
"""Times $PROGRAM on an editor's week of requests, and checks that no byte of its output has changed.

Tuning has to keep the digests. Only a change to which grids are searched may move them.
"""
import hashlib
import os
import subprocess
import time

WEEK = [
    ("--words 72-78", [11, 12, 12, 11], "c662175439577f4b"),
    ("--words 72-78 --lopsided", [11, 12, 12, 11], "d50114a0776f4fec"),
    ("--words 72-78", [11, 15, 15, 11], "e65efe571cc6ea8c"),
    ("--words 72-78", [10, 13, 13, 10], "963be5acd94175f6"),
    ("--words 72-78", [9, 14, 14, 9], "891792e7528b848e"),
    ("--words 72-78", [11, 14, 14, 12], "7f3da467a8b30493"),
    ("--words 72-78", [10, 11, 12, 9], "82b351ee0e5e4f3a"),
    ("--words 72-78 --symmetry mirror", [11, 13, 15, 9], "417baed393b2714d"),
    ("--words 134-140 --size 21", [15, 17, 21, 21, 17, 15], "6771556d4e65886c"),
]

total = 0
for options, lengths, digest in WEEK:
    command = f"--count 10 --effort 2000 --shortest 3 {options}".split() + ["A" * n for n in lengths]
    start = time.monotonic()
    with subprocess.Popen([os.environ["PROGRAM"], *command], stdout=subprocess.PIPE) as process:
        output = process.stdout.read()
        _, status, usage = os.wait4(process.pid, 0)
    seconds = time.monotonic() - start
    total += seconds
    print(f"{seconds:6.3f} s {usage.ru_utime + usage.ru_stime:6.2f} s of CPU {usage.ru_maxrss // 1024:4} MB ",
          options, *lengths, flush=True)
    assert status == 0 and hashlib.sha256(output).hexdigest().startswith(digest)
print(f"{total:6.3f} s in all")
