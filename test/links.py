#!/usr/bin/env python3
"""Tries links and other odd entries in folders of reports. It uses a real disk, where the runtime may
add messages of its own."""
import os
import random
import tempfile
from pathlib import Path

from program import run


def start_afresh(*reports):
    """Moves to a new folder with these reports, no two of which are the same."""
    os.chdir(tempfile.mkdtemp(dir=TOP))
    for report in reports:
        Path(report).parent.mkdir(parents=True, exist_ok=True)
        Path(report).write_text(f"<testsuite name='{report}'/>")


def link(name, target):
    Path(name).parent.mkdir(parents=True, exist_ok=True)
    os.symlink(target, name)


def read(*places):
    options = [f"--reports={place}" for place in places]
    return run({"tests": [{"name": "a"}]}, 1, "--shard", "1", *options, timeout=60)


def refusal(name):
    return 2, "", (f'shard-plan: "{name}": this link leads out of its folder of reports, so remove it and '
                   "give its target its own --reports\n")


def plan(report_count):
    return 0, "a\n", f"shard-plan: reports: {report_count}, cases: 0, unmatched: 0, new tests: 1\n"


def expect(ran, expected):
    assert (ran.exit_code, ran.stdout, ran.stderr) == expected, f"in {os.getcwd()}: expected {expected}, but got {ran}"


TOP = os.getcwd()

start_afresh("builds/41/r.xml")
link("recent/41", "../builds/41")
link("out/r.xml", "../builds/41/r.xml")
expect(read("recent"), refusal("recent/41"))
expect(read("out"), refusal("out/r.xml"))
expect(read("recent/41"), plan(1))
expect(read("out/r.xml"), plan(1))

# Naming the target too, or the link, doesn't excuse the link.
for other in ["builds", "recent/41", "."]:
    expect(read(other, "recent"), refusal("recent/41"))
    expect(read("recent", other), refusal("recent/41"))

start_afresh("runs/1/r.xml", "runs/2/r.xml")
link("runs/1/next.xml", "../2/r.xml")
expect(read("runs"), plan(2))
expect(read("runs", "runs/1"), refusal("runs/1/next.xml"))

# A full path stays inside if it starts with the folder's.
for target, expected in [("{}/runs/1/r.xml", plan(1)), ("/{}/.//runs/1/../1/r.xml", plan(1)),
                         ("{}/runs/../runs/1/r.xml", refusal("runs/l.xml")), ("/", refusal("runs/l.xml")),
                         ("{}/runs2/r.xml", refusal("runs/l.xml")), ("{}", refusal("runs/l.xml"))]:
    start_afresh("runs/1/r.xml", "runs2/r.xml")
    link("runs/l.xml", target.format(os.getcwd()))
    expect(read("runs"), expected)

start_afresh("runs/1/r.xml")
link("latest", "runs")
link("runs/real.xml", f"{os.getcwd()}/runs/1/r.xml")
link("runs/circle", "circle")
expect(read("latest"), plan(1))
link("runs/as_given.xml", f"{os.getcwd()}/latest/1/r.xml")
expect(read(f"{os.getcwd()}/latest"), plan(1))

link("odd/two\nlines", "..")
expect(read("odd"), refusal("odd/two\\x0alines"))
link(os.fsdecode(b"bytes/1/\xff"), "..")
link("bytes/a", os.fsdecode(b"1/\xff/.."))
expect(read("bytes"), refusal("bytes/a"))

# Files whose names end in .xml are read, and so are links to files. Nothing else is.
start_afresh("runs/.hidden/folder.xml/r.xml", "runs/linked.txt", "builds/r.xml")
Path("runs/capitals.XML").write_text("<")
os.mkfifo("runs/pipe.xml")
link("runs/link.xml", "linked.txt")
link("runs/circle.xml", ".")
link("latest", "runs")
for place in ["runs", "runs/", "latest"]:
    expect(read(place), plan(2))

link("runs/bad.xml", "missing")
expect(read("runs"), (2, "", 'shard-plan: "runs/bad.xml": no such file or folder\n'))
os.remove("runs/bad.xml")
link("runs/bad.xml", "../builds/r.xml")
expect(read("runs"), refusal("runs/bad.xml"))


def leads_out(name):
    """Asks Python where each step of the link's target ends up."""
    steps = os.readlink(name).split("/")
    ends = [Path(name).parent.joinpath(*steps[:count + 1]).resolve() for count in range(len(steps))]
    return any(not end.is_relative_to(Path("runs").resolve()) for end in ends)


# Each link may pass through those before it, and the first that leads out is the last to be made.
rng = random.Random(1)
for _ in range(400):
    start_afresh("runs/r.xml", "runs/a/r.xml", "runs/a/b/r.xml", "builds/r.xml")
    steps, expected = ["..", "..", "..", ".", "a", "b", "runs", "builds", "r.xml", "gone"], plan(3)
    for number in range(4):
        base = f"{number}{rng.choice(['', '.xml', '.txt'])}"
        name = f"{rng.choice(['runs', 'runs/a', 'runs/a/b'])}/{base}"
        link(name, "/".join(rng.choices(steps, k=rng.randint(1, 4))))
        if leads_out(name):
            expected = refusal(name)
            break
        if name.endswith(".xml") and not os.path.exists(name):
            os.remove(name)  # That's a report that can't be read, which is tried above.
        elif not os.path.exists(name):
            continue  # A later link isn't led through a broken one, which could make a circle.
        steps += [base, base]
    expect(read("runs"), expected)
