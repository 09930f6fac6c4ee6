#!/usr/bin/env python3
"""Times $PROGRAM on an editor's week of requests, and checks that no byte of its output has changed.

The digests are of what the program printed before it was tuned.
"""
import hashlib
import os
import subprocess
import time

WEEK = [
    ("--words 72-78", [11, 12, 12, 11], "3ed68e0c2cae4d14"),
    ("--words 72-78", [11, 15, 15, 11], "688c21ace4dbddc7"),
    ("--words 72-78", [10, 13, 13, 10], "884e29f5480f7978"),
    ("--words 72-78", [9, 14, 14, 9], "05e6411ae82bdf70"),
    ("--words 72-78", [11, 14, 14, 12], "837d782b37c4568c"),
    ("--words 72-78", [10, 11, 12, 9], "0ed356d9eecc491b"),
    ("--words 72-78 --symmetry mirror", [11, 13, 15, 9], "e6c0d09e656bf903"),
    ("--words 134-140 --size 21", [15, 17, 21, 21, 17, 15], "4f77c07e459079ab"),
]

total = 0
for options, lengths, digest in WEEK:
    command = f"--count 10 --effort 2000 --shortest 3 {options}".split() + ["A" * n for n in lengths]
    start = time.monotonic()
    with subprocess.Popen([os.environ["PROGRAM"], *command], stdout=subprocess.PIPE) as process:
        output = process.stdout.read()
        _, status, usage = os.wait4(process.pid, 0)
    seconds = time.monotonic() - start
    total += seconds
    print(f"{seconds:6.3f} s {usage.ru_utime + usage.ru_stime:6.2f} s of CPU {usage.ru_maxrss // 1024:4} MB ",
          options, *lengths, flush=True)
    assert status == 0 and hashlib.sha256(output).hexdigest().startswith(digest)
print(f"{total:6.3f} s in all")
