#!/usr/bin/env python3
"""Has several editors shift at once with the built program, alone and beside long queries."""
import threading
from concurrent.futures import ThreadPoolExecutor

from program import clock, output_of

COUNT = 50_000
MOVED = 500  # The editors move the last cues, whose pages a query reads last.
MAX_SHIFTS = 2000  # for each editor


def line(cue_id, seconds):
    return f"{cue_id}\t{clock(seconds * 1000)}\t{clock((seconds + 1) * 1000)}\tcue\n"


def listing(indexes, offset):
    return "".join(line(n + 1, n + offset) for n in indexes)


def shifts_so_far():
    return int(output_of("film", "status").split(":")[0].removeprefix("revision ")) - 1


def edit():
    acknowledged = 0
    while acknowledged < MAX_SHIFTS and not queries_are_done.is_set():
        assert f"moved {MOVED} cues" in output_of("film", "shift", COUNT - MOVED, "end", 1)
        acknowledged += 1
    return acknowledged


def query(_):
    """The answer has to be that of one revision, from while the query ran."""
    fewest = shifts_so_far()
    answer = output_of("film", "query", 0, "end")
    most = shifts_so_far()
    assert answer.startswith(unmoved)
    moved = answer.removeprefix(unmoved)
    assert any(moved == listing(range(COUNT - MOVED, COUNT), n) for n in range(fewest, most + 1))


# Eight editors shift one cue 50 times between them, and no shift is lost or made twice.
output_of("shared", "init")
output_of("shared", "add", 0, 1, "cue")
with ThreadPoolExecutor(8) as pool:
    list(pool.map(lambda _: output_of("shared", "shift", 0, "end", 1), range(50)))
output_of("shared", "check")
assert output_of("shared", "query", 0, "end") == "1\t00:00:50.000\t00:00:51.000\tcue\n"

# Two editors keep shifting for as long as the queries last.
unmoved = listing(range(COUNT - MOVED), 0)
output_of("film", "init")
output_of("film", "import", stdin="".join(f"{n}\t{n + 1}\tcue\n" for n in range(COUNT)))

queries_are_done = threading.Event()
with ThreadPoolExecutor(4) as pool:
    editors = [pool.submit(edit) for _ in range(2)]
    try:
        list(pool.map(query, range(60)))
    finally:
        queries_are_done.set()
    total = sum(editor.result() for editor in editors)

assert output_of("film", "query", 0, "end") == unmoved + listing(range(COUNT - MOVED, COUNT), total)
output_of("film", "check")
print(f"60 queries ran beside {total} shifts")
