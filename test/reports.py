#!/usr/bin/env python3
"""Plans suites from reports, and again with the timings that Python reads from those reports typed in.
The output has to be the same, however the reports are ordered, named or repeated. With --failed-first,
only the order within a shard may differ, by the failures that Python reads."""
import json
import random
import time
from decimal import ROUND_HALF_UP, Decimal
from pathlib import Path
from xml.etree import ElementTree
from xml.sax.saxutils import quoteattr

from program import run

WORKERS = 3
rng = random.Random(1)


def type_in(suite, reports, pattern):
    """The suite with the reports' timings, the line that counts them, and each test's failures."""
    timings = {test["name"]: list(test["timings_ms"]) for test in suite["tests"]}
    failures = dict.fromkeys(timings, 0)
    case_count = unmatched = 0
    for report in set(reports):
        matched = {}
        for case in ElementTree.fromstring(report).iter("testcase"):
            case_count += 1
            try:
                name = pattern.format(**case.attrib)
            except KeyError:
                name = None
            if name in timings:
                matched.setdefault(name, []).append(case)
            else:
                unmatched += 1
        for name, cases in matched.items():
            times = [int((Decimal(case.get("time")) * 1000).to_integral_value(ROUND_HALF_UP))
                     for case in cases if "time" in case.attrib and case.find("skipped") is None]
            if any(child.tag in ("failure", "error") for case in cases for child in case):
                failures[name] += 1
            elif times:
                timings[name].append(sum(times))
    tests = [{**test, "timings_ms": timings[test["name"]]} for test in suite["tests"]]
    line = (f"shard-plan: reports: {len(set(reports))}, cases: {case_count}, unmatched: {unmatched}, "
            f"new tests: {sum(not times for times in timings.values())}\n")
    return {**suite, "tests": tests}, line, failures


def failed_first(plan_json, suite, failures):
    """The plan with its failed tests first. These suites' chains don't overlap."""
    priority = dict(failures)
    for chain in suite["chains"]:
        priority.update(dict.fromkeys(chain, max(failures[name] for name in chain)))
    plan = json.loads(plan_json)
    for shard in plan["shards"]:
        shard["tests"].sort(key=lambda test: -priority[test["name"]])
    return plan


def make_case(classname, name):
    micros = rng.randrange(30_000) * 100
    written = rng.choice([f"{micros / 1e6:.4f}", f"{micros}e-06", f"{micros / 1e6:E}", "0", "2"])
    given = {"classname": classname, "name": name, "file": f"{classname}.py", "time": written}
    attributes = " ".join(f"{key}={quoteattr(value)}" for key, value in given.items() if rng.random() < 0.95)
    child = rng.choice(["<skipped/>", "<failure>no</failure>", "<error/>", "<skipped/><error/>",
                        "<system-out><![CDATA[<error/>]]></system-out>", "<rerun><failure/></rerun>"])
    return f"<testcase {attributes}>{child if rng.random() < 0.2 else ''}</testcase>\n"


def make_report(pairs):
    cases = "".join(make_case(*pair) for pair in pairs)
    return f'<?xml version="1.0"?>\n<testsuites><testsuite>{cases}</testsuite></testsuites>'.encode()


def make_suite(names):
    tests = [{"name": name, "timings_ms": [rng.randrange(3000)] * rng.randrange(2),
              "fixtures": ["database"] * rng.randrange(2)} for name in names]
    return {"fixtures": [{"name": "database", "setup_ms": 900}], "tests": tests, "chains": [names[:2]]}


def save(folder, reports):
    paths = [Path(folder, f"build {n % 10}", f"{n}.xml") for n in range(len(reports))]
    for path, report in zip(paths, reports):
        path.parent.mkdir(parents=True, exist_ok=True)
        path.write_bytes(report)
    return paths


def expect_plan(ran, typed_run, line):
    assert (typed_run.exit_code, typed_run.stderr) == (0, "")
    assert (ran.exit_code, ran.stderr) == (0, line), (ran.stderr, line)
    assert ran.stdout == typed_run.stdout, ran.options


def expect_order(ran, ordered, line):
    assert (ran.exit_code, ran.stderr) == (0, line), (ran.stderr, line)
    assert json.loads(ran.stdout) == ordered, ran.options


pairs = [(classname, name) for classname in ["A", "A.b", "é & <ü>", ""] for name in ["c", "b.c", " \"it's\" "]]
for trial in range(100):
    pattern = rng.choice(["{classname}.{name}", "{classname}", "tests/{file}", "{file}::{name}"])
    names = sorted({pattern.format(classname=c, name=n, file=f"{c}.py") for c, n in pairs} - {""})
    suite = make_suite(rng.sample(names, len(names) - 1) + ["never run"])
    reports = [make_report(rng.choices(pairs, k=rng.randrange(20))) for _ in range(rng.randint(1, 5))]
    typed, line, failures = type_in(suite, reports, pattern)
    form = rng.choice([[], ["--json"], ["--shard", "2"]])
    typed_run = run(typed, WORKERS, *form)
    ordered = failed_first(run(typed, WORKERS, "--json").stdout, suite, failures)

    paths = save(f"{trial}/first", reports) + save(f"{trial}/copies", rng.choices(reports, k=3))
    for places in [[f"{trial}/first"], [trial], rng.sample(paths, len(paths)) + [paths[0].resolve()]]:
        options = [*(f"--reports={place}" for place in places), "--report-name", pattern]
        expect_plan(run(suite, WORKERS, *form, *options), typed_run, line)
        expect_order(run(suite, WORKERS, "--json", "--failed-first", *options), ordered, line)

# Ten builds of 100,000 tests. Nine have one report each, and the other has one for each class.
pairs = [(f"com.example.shop.Class{n // 10}", f"test_{n}") for n in range(100_000)]
suite = make_suite([".".join(pair) for pair in pairs])
reports = [make_report(pairs) for _ in range(9)]
reports += [make_report(pairs[at:at + 10]) for at in range(0, len(pairs), 10)]
save("large", reports)
typed, line, failures = type_in(suite, reports, "{classname}.{name}")
start = time.time()
ran = run(suite, WORKERS, "--json", "--reports", "large")
seconds = time.time() - start
print(f"ten builds of 100,000 tests: {seconds:.1f} s")
assert seconds < 60
typed_run = run(typed, WORKERS, "--json")
expect_plan(ran, typed_run, line)
ran = run(suite, WORKERS, "--json", "--reports", "large", "--failed-first")
expect_order(ran, failed_first(typed_run.stdout, suite, failures), line)
