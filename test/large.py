#!/usr/bin/env python3
"""Plans large and oddly shaped suites with the built program, and checks each plan against its input."""
import json
import math
import os
import random
import statistics
import subprocess
import time

rng = random.Random(1)


def run(suite, workers):
    command = [os.environ["PROGRAM"], "--json", "--workers", str(workers)]
    return subprocess.run(command, input=json.dumps(suite).encode(), stdout=subprocess.PIPE,
                          check=True, timeout=120).stdout


def make_suite(test_count, fixture_count, fixtures_per_test):
    fixtures = [f"fixture {n}" for n in range(fixture_count)]
    return {
        "fixtures": [{"name": name, "setup_ms": rng.randrange(20_000)} for name in fixtures],
        "tests": [{
            "name": f"test {n}",
            "timings_ms": [rng.randrange(3000) for _ in range(rng.randrange(4))],
            "fixtures": rng.sample(fixtures, rng.randint(0, fixtures_per_test)),
        } for n in range(test_count)],
        "chains": [[f"test {n}" for n in rng.sample(range(start, start + 20), 4)]
                   for start in range(0, test_count - 20, 20)],
    }


def predict(suite):
    """Each test's time, worked out from the timings in the suite."""
    known = {test["name"]: math.ceil(statistics.median(test["timings_ms"]))
             for test in suite["tests"] if test["timings_ms"]}
    new_ms = max(math.ceil(statistics.median(known.values())), 1) if known else 1000
    return {test["name"]: known.get(test["name"], new_ms) for test in suite["tests"]}


def check(title, suite, workers):
    start = time.time()
    output = run(suite, workers)
    print(f"{title}: {time.time() - start:.1f} s")
    plan = json.loads(output)
    assert len(plan["shards"]) == workers
    assert plan["predicted_ms"] == max(shard["predicted_ms"] for shard in plan["shards"])

    setup_ms = {fixture["name"]: fixture["setup_ms"] for fixture in suite["fixtures"]}
    needs = {test["name"]: test["fixtures"] for test in suite["tests"]}
    new_tests = {test["name"] for test in suite["tests"] if not test["timings_ms"]}
    expected_ms = predict(suite)
    places = {}
    for shard in plan["shards"]:
        for turn, test in enumerate(shard["tests"]):
            assert test["name"] not in places
            places[test["name"]] = (shard["shard"], turn)
            assert test["predicted_ms"] == expected_ms[test["name"]]
            assert test["is_new"] == (test["name"] in new_tests)
        needed = {name for test in shard["tests"] for name in needs[test["name"]]}
        assert sorted(needed) == [fixture["name"] for fixture in shard["fixtures"]]
        test_ms = sum(expected_ms[test["name"]] for test in shard["tests"])
        assert shard["predicted_ms"] == test_ms + sum(setup_ms[name] for name in needed)

    assert places.keys() == needs.keys()
    for chain in suite["chains"]:
        for first, second in zip(chain, chain[1:]):
            assert places[second] == (places[first][0], places[first][1] + 1)
    return output


usual = make_suite(100_000, 50, 2)
output = check("100,000 tests on 200 workers", usual, 200)
for items in usual.values():
    rng.shuffle(items)
for test in usual["tests"]:
    rng.shuffle(test["timings_ms"])
    rng.shuffle(test["fixtures"])
assert run(usual, 200) == output, "shuffling the input changed the plan"

usual["chains"] = [[test["name"] for test in usual["tests"]]]
check("one chain of 100,000 tests", usual, 4)
check("tests that need hundreds of fixtures", make_suite(100, 2000, 1000), 8)
check("the most workers, and 50,000 fixtures", make_suite(1000, 50_000, 2), 1_000_000)
