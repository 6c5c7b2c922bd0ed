#!/usr/bin/env python3
"""Tries every character in a name. Python says what a line is, since it knows of more line breaks than
most readers do. A name has to come back from --shard as one line, or else be refused."""
from program import run


def run_shard(suite):
    return run(suite, 1, "--shard", "1")


def is_allowed(char):
    return char >= " " and char != "\x7f" and len(f"a{char}b".splitlines()) == 1


chars = [chr(code) for code in range(0x110000) if not 0xd800 <= code <= 0xdfff]
allowed = "".join(filter(is_allowed, chars))
names = [allowed[at:at + 100] for at in range(0, len(allowed), 100)]
ran = run_shard({"tests": [{"name": name} for name in names]})
assert ran.exit_code == 0, ran.stderr
assert ran.stdout.splitlines() == names

missed = set()
for char in (char for char in chars if not is_allowed(char)):
    for name in [char, f"{char}é", f"a{char}b", f"é{char}"]:
        for place, suite in {
            "tests[0].name": {"tests": [{"name": name}]},
            "fixtures[0].name": {"tests": [], "fixtures": [{"name": name, "setup_ms": 1}]},
            "tests[0].fixtures[0]": {"tests": [{"name": "a", "fixtures": [name]}]},
            "chains[0][0]": {"tests": [], "chains": [[name]]},
        }.items():
            ran = run_shard(suite)
            if (ran.exit_code, ran.stdout) != (1, "") or place not in ran.stderr:
                missed.add(f"U+{ord(char):04X}")
assert not missed, f"not refused, with a message that says where: {sorted(missed)}"
