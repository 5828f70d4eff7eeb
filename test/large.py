#!/usr/bin/env python3
"""Runs a million cues through each command of the built program, and compares with a plain list."""
from program import clock, pages_written, timed

COUNT = 1_000_000
GAP = 3000  # milliseconds from one cue's start to the next
FIRST = COUNT * GAP  # leaves room to move every cue earlier


def line(cue_id, start):
    return f"{clock(start)}\t{clock(start + 2000)}\tThis is what somebody says in cue {cue_id}.\n"


def block(number, start, cue_id):
    times = f"{clock(start)} --> {clock(start + 2000)}".replace(".", ",")
    return f"{number}\n{times}\nThis is what somebody says in cue {cue_id}.\n\n"


def shift(low, high, offset, max_pages):
    selected = [cue_id for cue_id, start in starts.items() if low <= start < high]
    for cue_id in selected:
        starts[cue_id] += offset
    reply = timed("film", "shift", clock(low), clock(high), "-" * (offset < 0) + clock(abs(offset)))
    assert f"moved {len(selected)} cues," in reply and pages_written(reply) <= max_pages, reply


def query(low, high):
    found = sorted((start, cue_id) for cue_id, start in starts.items() if low - 2000 < start < high)
    expected = "".join(f"{cue_id}\t{line(cue_id, start)}" for start, cue_id in found)
    assert timed("film", "query", clock(low), clock(high)) == expected
    expected = "".join(block(number, *cue) for number, cue in enumerate(found, 1))
    assert timed("film", "query", clock(low), clock(high), "--srt") == expected


def start_of(percent):
    return FIRST + COUNT * percent // 100 * GAP


starts = {index + 1: FIRST + index * GAP for index in range(COUNT)}
timed("film", "init")
timed("film", "import", stdin="".join(line(*cue) for cue in starts.items()))

shift(0, start_of(100), 1, max_pages=2)
shift(start_of(10), start_of(90), 500, max_pages=12)
shift(start_of(70), start_of(100), -FIRST, max_pages=20)  # These pass all the others.
shift(start_of(40), start_of(70), -100 * GAP - 700, max_pages=20)  # A hundred land among others.
query(start_of(40) - 200 * GAP, start_of(40) + 200 * GAP)

# In the worst case every moved cue lands between two others, and all their leaves are rewritten.
shift(start_of(35), start_of(70), start_of(0) - start_of(35) + 1500, max_pages=13_000)

timed("film", "remove", COUNT // 2)
del starts[COUNT // 2]
query(0, start_of(100))
assert f"{COUNT - 1} cues" in timed("film", "check")
