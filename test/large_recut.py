#!/usr/bin/env python3
"""Recuts a million cues with the built program, and compares with a plain list."""
import os
import random
import re
import shutil
import subprocess
import time

COUNT = 1_000_000
GAP = 3000  # milliseconds from one cue's start to the next
LENGTH = 2000
TEXT = "This is what somebody says in a cue."


def run(*arguments, stdin=""):
    began = time.monotonic()
    command = [os.environ["PROGRAM"], *arguments]
    output = subprocess.run(command, input=stdin, stdout=subprocess.PIPE, text=True, check=True)
    summary = output.stdout.partition("\n")[0]
    print(f"{time.monotonic() - began:6.3f} s  {arguments[1]}: {summary}")
    return output.stdout


def clock(ms):
    return "%02d:%02d:%02d.%03d" % (ms // 3_600_000, ms // 60_000 % 60, ms // 1000 % 60, ms % 1000)


def line(start, end):
    return f"{clock(start)}\t{clock(end)}\t{TEXT}\n"


def expected(shot_length, places):
    """No cue is longer than a shot, so each overlaps one or two."""
    kept, losses = [], []
    for cue_id, start in enumerate(range(0, COUNT * GAP, GAP), 1):
        end = start + LENGTH
        longest, new_start = 0, None
        for shot in range(start // shot_length, (end - 1) // shot_length + 1):
            low, high = max(start, shot * shot_length), min(end, (shot + 1) * shot_length)
            if shot in places and high - low > longest:
                longest, new_start = high - low, low - shot * shot_length + places[shot]
        if longest > 0:
            kept.append((new_start, cue_id, new_start + longest))
        if longest < LENGTH:
            losses.append(f"{'trimmed' if longest else 'removed'}\t{cue_id}\t{line(start, end)}")
    return sorted(kept), losses


def recut(shot_length, shots, max_pages):
    """Keeps these shots in this order. A gap after each keeps them from counting as one."""
    places = {shot: index * (shot_length + 1) for index, shot in enumerate(shots)}
    edits = "".join(
        f"{clock(shot * shot_length)}\t{clock((shot + 1) * shot_length)}\t{clock(at)}\n"
        for shot, at in places.items()
    )
    kept, losses = expected(shot_length, places)
    removed = COUNT - len(kept)
    counts = (len(kept), len(losses) - removed, removed)

    shutil.copy("original", "film")
    summary = "revision 1: would keep %d cues, trim %d, remove %d\n" % counts
    assert run("film", "recut", "--dry-run", stdin=edits) == summary + "".join(losses)

    reply = run("film", "recut", stdin=edits)
    assert reply.startswith("revision 2: kept %d cues, trimmed %d, removed %d," % counts), reply
    assert int(re.search(r"wrote (\d+)", reply)[1]) <= max_pages, reply
    listing = "".join(f"{cue_id}\t{line(start, end)}" for start, cue_id, end in kept)
    assert run("film", "query", "0", "end") == listing
    assert f"{len(kept)} cues" in run("film", "check")


run("original", "init")
run("original", "import", stdin="".join(line(n * GAP, n * GAP + LENGTH) for n in range(COUNT)))

half = COUNT * GAP // 2 + 500  # This cuts through a cue.
recut(half, [1, 0], max_pages=20)
recut(half, [1], max_pages=20)
recut(COUNT * GAP // 5500, random.Random(1).sample(range(5500), 5000), max_pages=20_000)
