#!/usr/bin/env python3
"""Tries links in folders of reports on a real disk, where the runtime may add messages of its own."""
import os
import subprocess
import tempfile
from pathlib import Path


def start_afresh(*reports):
    """Moves to a new folder with these reports, no two of which are the same."""
    os.chdir(tempfile.mkdtemp(dir=TOP))
    for report in reports:
        Path(report).parent.mkdir(parents=True, exist_ok=True)
        Path(report).write_text(f"<testsuite name='{report}'/>")


def link(name, target):
    Path(name).parent.mkdir(parents=True, exist_ok=True)
    os.symlink(target, name)


def run(*places):
    command = [os.environ["PROGRAM"], "-w", "1", "--shard", "1", *(f"--reports={each}" for each in places)]
    ran = subprocess.run(command, input='{"tests": [{"name": "a"}]}', capture_output=True,
                         encoding="utf-8", timeout=60)
    return ran.returncode, ran.stdout, ran.stderr


def refusal(name):
    return 2, "", (f'shard-plan: "{name}": this link leads out of its folder of reports, so remove it and '
                   "give its target its own --reports\n")


def plan(report_count):
    return 0, "a\n", f"shard-plan: reports: {report_count}, cases: 0, unmatched: 0, new tests: 1\n"


def expect(ran, expected):
    assert ran == expected, f"in {os.getcwd()}: expected {expected}, but got {ran}"


TOP = os.getcwd()

start_afresh("builds/41/r.xml")
link("recent/41", "../builds/41")
link("out/r.xml", "../builds/41/r.xml")
expect(run("recent"), refusal("recent/41"))
expect(run("out"), refusal("out/r.xml"))
expect(run("recent/41"), plan(1))
expect(run("out/r.xml"), plan(1))
