#!/usr/bin/env python3
"""Kills the built program during real shifts and recuts."""
import random
import shutil
import subprocess
import time
from pathlib import Path

from program import PROGRAM, output_of, run


def cues(file):
    output_of(file, "check")
    return output_of(file, "query", "0", "end")


output_of("original", "init")
output_of("original", "import", stdin="".join("%d\t%d\tcue\n" % (n, n + 1) for n in range(50_000)))
output_of("original", "shift", "0", "end", "1")
before = cues("original")


def kill_partway(*arguments, stdin=""):
    change = ["film", *arguments, "--if-revision", "2"]
    shutil.copy("original", "film")
    began = time.monotonic()
    output_of(*change, stdin=stdin)
    duration = time.monotonic() - began
    after = cues("film")
    assert after != before

    Path("input").write_text(stdin)
    unmoved = 0
    for _ in range(40):
        shutil.copy("original", "film")
        with open("input") as source:
            process = subprocess.Popen([PROGRAM, *change], stdin=source, stdout=subprocess.PIPE)
        time.sleep(random.uniform(0, 1.2 * duration))
        process.kill()
        acknowledgment, _ = process.communicate()

        found = cues("film")
        assert found == after or (found == before and not acknowledgment)
        unmoved += found == before
        assert run(*change, stdin=stdin).returncode == (0 if found == before else 1)
        assert cues("film") == after
    print(f"{arguments[0]}: {unmoved} of 40 kills came before the commit")


# These take long enough to be killed partway. The shift interleaves the film's two halves, and the
# recut puts most of its scenes in reverse order.
kill_partway("shift", "25000", "end", "-24998.5")
scenes = ["%d\t%d.5\t%d\n" % (n, n + 90, 50_000 - n) for n in range(0, 50_000, 100)]
kill_partway("recut", stdin="".join(scenes))
