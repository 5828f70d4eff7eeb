#!/usr/bin/env python3
"""Recuts a million cues with the built program, and compares with a plain list."""
import random
import shutil

from program import clock, pages_written, timed

COUNT = 1_000_000
GAP = 3000  # milliseconds from one cue's start to the next
LENGTH = 2000
TEXT = "This is what somebody says in a cue."


def line(start, end):
    return f"{clock(start)}\t{clock(end)}\t{TEXT}\n"


def expected(shot_length, places):
    """No cue is longer than a shot, so each overlaps one or two."""
    kept, losses = [], []
    for cue_id, start in enumerate(range(0, COUNT * GAP, GAP), 1):
        end = start + LENGTH
        longest, new_start = 0, None
        for shot in range(start // shot_length, (end - 1) // shot_length + 1):
            low, high = max(start, shot * shot_length), min(end, (shot + 1) * shot_length)
            if shot in places and high - low > longest:
                longest, new_start = high - low, low - shot * shot_length + places[shot]
        if longest > 0:
            kept.append((new_start, cue_id, new_start + longest))
        if longest < LENGTH:
            losses.append(f"{'trimmed' if longest else 'removed'}\t{cue_id}\t{line(start, end)}")
    return sorted(kept), losses


def recut(shot_length, shots, max_pages):
    """Keeps these shots in this order. A gap after each keeps them from counting as one."""
    places = {shot: index * (shot_length + 1) for index, shot in enumerate(shots)}
    edits = "".join(
        f"{clock(shot * shot_length)}\t{clock((shot + 1) * shot_length)}\t{clock(at)}\n"
        for shot, at in places.items()
    )
    kept, losses = expected(shot_length, places)
    removed = COUNT - len(kept)
    counts = (len(kept), len(losses) - removed, removed)

    shutil.copy("original", "film")
    summary = "revision 1: would keep %d cues, trim %d, remove %d\n" % counts
    assert timed("film", "recut", "--dry-run", stdin=edits) == summary + "".join(losses)

    reply = timed("film", "recut", stdin=edits)
    assert reply.startswith("revision 2: kept %d cues, trimmed %d, removed %d," % counts), reply
    assert pages_written(reply) <= max_pages, reply
    listing = "".join(f"{cue_id}\t{line(start, end)}" for start, cue_id, end in kept)
    assert timed("film", "query", "0", "end") == listing
    assert f"{len(kept)} cues" in timed("film", "check")


timed("original", "init")
timed("original", "import", stdin="".join(line(n * GAP, n * GAP + LENGTH) for n in range(COUNT)))

half = COUNT * GAP // 2 + 500  # This cuts through a cue.
recut(half, [1, 0], max_pages=20)
recut(half, [1], max_pages=20)
recut(COUNT * GAP // 5500, random.Random(1).sample(range(5500), 5000), max_pages=20_000)
