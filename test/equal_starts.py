#!/usr/bin/env python3
"""Removes cues from among a million that have the same start, with the built program."""
from program import pages_written, timed

COUNT = 1_000_000

# A recut gives every cue the same start, and leaves the ids mixed all through the tree.
timed("film", "init")
timed("film", "import", stdin="".join(f"{n % 1000}\t2000\tx\n" for n in range(COUNT)))
timed("film", "recut", stdin="1000\tend\t0\n")
for cue_id in [COUNT // 2, COUNT // 2 + 1, 1, COUNT]:
    reply = timed("film", "remove", cue_id)
    assert pages_written(reply) <= 30, reply
assert f"{COUNT - 4} cues" in timed("film", "check")
