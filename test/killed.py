#!/usr/bin/env python3
"""Kills Python under the built program, $PROGRAM, as the system does when memory runs out."""

import os
import pathlib
import signal
import subprocess
import sys
import time

EXAMPLE = pathlib.Path(__file__).resolve().parent.parent / "examples/clinic.json"


def descendants(pid):
    """Returns the processes below this one, with each parent before its children."""
    lists = pathlib.Path(f"/proc/{pid}/task").glob("*/children")
    children = [int(child) for each in lists for child in each.read_text().split()]
    return [below for child in children for below in [child, *descendants(child)]]


def cpu_seconds(pid):
    fields = pathlib.Path(f"/proc/{pid}/stat").read_text().rpartition(")")[2].split()
    return int(fields[11]) / os.sysconf("SC_CLK_TCK")


if not os.path.exists("/proc/thread-self/children"):
    pathlib.Path(os.environ["SKIP_FILE"]).write_text("it needs Linux's list of child processes")
    sys.exit()

command = [os.environ["PROGRAM"], EXAMPLE, "--tries", "100000"]
program = subprocess.Popen(command, stdout=subprocess.PIPE, stderr=subprocess.PIPE, text=True)

# Only the process that plays the days computes for this long.
busy = []
while not busy and program.poll() is None:
    time.sleep(0.5)
    busy = [pid for pid in descendants(program.pid) if cpu_seconds(pid) > 1]

os.kill(busy[0], signal.SIGKILL)
output, errors = program.communicate()
assert (program.returncode, output) == (101, ""), (program.returncode, output, errors)
assert "killed by signal 9" in errors, errors
