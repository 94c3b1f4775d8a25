"""Runs and times the built program, for the scripts in this folder.

Times are CPU times, which a busy machine or a slow disk hardly changes.
"""
import os
import resource
import subprocess
from collections import namedtuple

# `seconds` leaves out the kernel's time, which depends on the disk.
Result = namedtuple("Result", "returncode stdout stderr seconds")


def run(command, max_seconds=None):
    """Runs a command whose words are separated by spaces, and kills it if it takes too long."""

    def limit_time():
        resource.setrlimit(resource.RLIMIT_CPU, (max_seconds, max_seconds))

    before = resource.getrusage(resource.RUSAGE_CHILDREN).ru_utime
    done = subprocess.run(
        [os.environ["PROGRAM"], *command.split()],
        capture_output=True,
        text=True,
        preexec_fn=limit_time if max_seconds else None,
    )
    seconds = resource.getrusage(resource.RUSAGE_CHILDREN).ru_utime - before
    assert done.returncode >= 0, f"signal {-done.returncode} ended {command[:80]}, after {seconds:.1f} s"
    return Result(done.returncode, done.stdout, done.stderr, seconds)


def succeed(command, max_seconds=None):
    result = run(command, max_seconds)
    assert result.returncode == 0, (command[:80], result.returncode, result.stderr)
    return result
