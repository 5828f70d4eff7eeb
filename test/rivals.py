#!/usr/bin/env python3
"""Runs long queries through the built program while other editors keep shifting."""
import os
import subprocess
import threading
from concurrent.futures import ThreadPoolExecutor

COUNT = 50_000
MOVED = 500  # The editors move the last cues, whose pages a query reads last.
MAX_SHIFTS = 2000  # for each editor


def output_of(*arguments, stdin=""):
    command = [os.environ["PROGRAM"], "film", *map(str, arguments)]
    return subprocess.run(command, input=stdin, stdout=subprocess.PIPE, text=True, check=True).stdout


def clock(seconds):
    return f"{seconds // 3600:02}:{seconds // 60 % 60:02}:{seconds % 60:02}.000"


def listing(indexes, offset):
    return "".join(f"{n + 1}\t{clock(n + offset)}\t{clock(n + offset + 1)}\tcue\n" for n in indexes)


def shifts_so_far():
    return int(output_of("status").split(":")[0].removeprefix("revision ")) - 1


def edit():
    acknowledged = 0
    while acknowledged < MAX_SHIFTS and not queries_are_done.is_set():
        assert f"moved {MOVED} cues" in output_of("shift", COUNT - MOVED, "end", 1)
        acknowledged += 1
    return acknowledged


def query(_):
    """The answer has to be that of one revision, from while the query ran."""
    fewest = shifts_so_far()
    answer = output_of("query", 0, "end")
    most = shifts_so_far()
    assert answer.startswith(unmoved)
    moved = answer.removeprefix(unmoved)
    assert any(moved == listing(range(COUNT - MOVED, COUNT), n) for n in range(fewest, most + 1))


unmoved = listing(range(COUNT - MOVED), 0)
output_of("init")
output_of("import", stdin="".join(f"{n}\t{n + 1}\tcue\n" for n in range(COUNT)))

queries_are_done = threading.Event()
with ThreadPoolExecutor(4) as pool:
    editors = [pool.submit(edit) for _ in range(2)]
    try:
        list(pool.map(query, range(60)))
    finally:
        queries_are_done.set()
    total = sum(editor.result() for editor in editors)

assert output_of("query", 0, "end") == unmoved + listing(range(COUNT - MOVED, COUNT), total)
output_of("check")
print(f"60 queries ran beside {total} shifts")
