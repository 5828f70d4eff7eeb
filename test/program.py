"""What the scripts share: running the built program, and writing and reading what it prints."""
import os
import re
import subprocess
import time

PROGRAM = os.environ["PROGRAM"]


def run(*arguments, stdin="", timeout=None):
    command = [PROGRAM, *map(str, arguments)]
    result = subprocess.run(command, input=stdin.encode(), capture_output=True, timeout=timeout)

    # Text mode would hide a stray CR, by turning it into an LF.
    result.stdout, result.stderr = result.stdout.decode(), result.stderr.decode()
    return result


def output_of(*arguments, stdin=""):
    """Runs a command that has to succeed."""
    result = run(*arguments, stdin=stdin)
    assert result.returncode == 0, (arguments, result.returncode, result.stderr)
    return result.stdout


def timed(file, command, *arguments, stdin=""):
    """Like output_of, but also prints how long the command took, and its first line."""
    began = time.monotonic()
    output = output_of(file, command, *arguments, stdin=stdin)
    summary = output.partition("\n")[0]
    print(f"{time.monotonic() - began:6.3f} s  {command}: {summary}")
    return output


def clock(ms):
    return "%02d:%02d:%02d.%03d" % (ms // 3_600_000, ms // 60_000 % 60, ms // 1000 % 60, ms % 1000)


def pages_written(acknowledgment):
    return int(re.search(r"wrote (\d+)", acknowledgment)[1])
