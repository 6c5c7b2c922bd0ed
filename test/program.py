"""For the scripts beside it: runs the built program."""
import json
import os
import subprocess
from collections import namedtuple

Result = namedtuple("Result", "exit_code stdout stderr options")


def run(suite, workers, *options, timeout=120):
    """Gives it the suite on standard input. What it prints is decoded with its line ends untouched."""
    ran = subprocess.run([os.environ["PROGRAM"], "--workers", str(workers), *options],
                         input=json.dumps(suite).encode(), capture_output=True, timeout=timeout)
    return Result(ran.returncode, ran.stdout.decode(), ran.stderr.decode(), options)


def plan_json(suite, workers):
    """What --json prints for a suite that has to get a plan."""
    ran = run(suite, workers, "--json")
    assert ran.exit_code == 0, ran.stderr
    return ran.stdout
