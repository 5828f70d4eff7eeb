#!/usr/bin/env python3
"""Gives the built program a FILE that isn't a plain, writable file."""
import fcntl
import os
import socket

from program import run

READS = ["query 0 end", "query 0 end --srt", "status", "check", "recut --dry-run"]
CHANGES = ["add 1 2 x", "import", "remove 1", "shift 0 end 1", "recut"]


def outcome(file, command):
    stdin = "0\tend\t1\n" if command.startswith("recut") else ""
    result = run(file, *command.split(), stdin=stdin, timeout=30)
    return result.returncode, result.stdout, result.stderr


def expect_refused(file, command):
    message = f"cuetree: {file}: it's a pipe, a socket or a device that can't be used here\n"
    result = outcome(file, command)
    assert result == (3, "", message), (command, result)


os.mkfifo("pipe")
os.symlink("pipe", "link-to-pipe")

# This one has a writer, who says nothing and holds its lock.
os.mkfifo("held-pipe")
fcntl.flock(os.open("held-pipe", os.O_RDWR), fcntl.LOCK_EX)

socket.socket(socket.AF_UNIX).bind("socket")
terminal = os.ttyname(os.openpty()[1])

for file in [terminal, "pipe", "link-to-pipe", "held-pipe", "socket", os.devnull]:
    for command in CHANGES + READS:
        expect_refused(file, command)

assert outcome("film", "init")[0] == 0 and outcome("film", "add 1 2 x")[0] == 0
answers = [outcome("film", command)[1] for command in READS]
os.symlink("film", "link")
os.chmod("film", 0o444)
for file in ["film", "link"]:
    assert [outcome(file, command) for command in READS] == [(0, answer, "") for answer in answers]
