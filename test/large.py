#!/usr/bin/env python3
"""Plans large and oddly shaped suites with the built program, and checks each plan against its input."""
import json
import random
import time

from model import bundles_of, plain_plan_ms, predict
from program import plan_json

EVEN_MS = 600_000
rng = random.Random(1)


def make_suite(test_count, fixture_count, fixtures_per_test):
    fixtures = [f"fixture {n}" for n in range(fixture_count)]
    return {
        "fixtures": [{"name": name, "setup_ms": rng.randrange(20_000)} for name in fixtures],
        "tests": [{
            "name": f"test {n}",
            "timings_ms": [rng.randrange(3000) for _ in range(rng.randrange(4))],
            "fixtures": rng.sample(fixtures, rng.randint(0, fixtures_per_test)),
        } for n in range(test_count)],
        "chains": [[f"test {n}" for n in rng.sample(range(start, start + 20), 4)]
                   for start in range(0, test_count - 20, 20)],
    }


def make_even_suite(workers, tests_per_worker, fixtures_per_worker, workers_per_fixture):
    """Cuts up a plan whose shards all take EVEN_MS. No plan beats it, so long as either no fixture is
    shared between its shards, or each shard has just one fixture, which all its tests need."""
    assert workers_per_fixture == 1 or fixtures_per_worker == 1
    setup_ms = 20_000
    work_ms = EVEN_MS - setup_ms * fixtures_per_worker
    tests, chains = [], []
    for worker in range(workers):
        fixtures = [f"fixture {worker // workers_per_fixture}.{n}" for n in range(fixtures_per_worker)]
        cuts = [0, *sorted(rng.sample(range(1, work_ms), tests_per_worker - 1)), work_ms]
        names = [f"test {rng.getrandbits(64)}" for _ in range(tests_per_worker)]
        chains.append(names[:2])
        for n, name in enumerate(names):
            needs = rng.sample(fixtures, rng.randint(1, len(fixtures))) if n and fixtures else fixtures
            tests.append({"name": name, "timings_ms": [cuts[n + 1] - cuts[n]], "fixtures": needs})
    needed = sorted({name for test in tests for name in test["fixtures"]})
    return {"fixtures": [{"name": name, "setup_ms": setup_ms} for name in needed],
            "tests": tests, "chains": chains}


def check(title, suite, workers):
    start = time.time()
    output = plan_json(suite, workers)
    print(f"{title}: {time.time() - start:.1f} s")
    plan = json.loads(output)
    assert len(plan["shards"]) == workers
    assert plan["predicted_ms"] == max(shard["predicted_ms"] for shard in plan["shards"])

    busy = min(workers, len(bundles_of(suite)))
    assert [bool(shard["tests"]) for shard in plan["shards"]] == [True] * busy + [False] * (workers - busy)

    setup_ms = {fixture["name"]: fixture["setup_ms"] for fixture in suite["fixtures"]}
    needs = {test["name"]: test["fixtures"] for test in suite["tests"]}
    new_tests = {test["name"] for test in suite["tests"] if not test["timings_ms"]}
    expected_ms = predict(suite)
    places = {}
    for shard in plan["shards"]:
        for turn, test in enumerate(shard["tests"]):
            assert test["name"] not in places
            places[test["name"]] = (shard["shard"], turn)
            assert test["predicted_ms"] == expected_ms[test["name"]]
            assert test["is_new"] == (test["name"] in new_tests)
        needed = {name for test in shard["tests"] for name in needs[test["name"]]}
        assert sorted(needed) == [fixture["name"] for fixture in shard["fixtures"]]
        test_ms = sum(expected_ms[test["name"]] for test in shard["tests"])
        assert shard["predicted_ms"] == test_ms + sum(setup_ms[name] for name in needed)

    assert places.keys() == needs.keys()
    for chain in suite["chains"]:
        for first, second in zip(chain, chain[1:]):
            assert places[second] == (places[first][0], places[first][1] + 1)

    by_fixtures = sorted(bundles_of(suite), key=lambda bundle: sorted(bundle[1]))
    plain_ms = plain_plan_ms(suite, by_fixtures, workers)
    print(f"  {plan['predicted_ms']:,} ms, where a plain plan takes {plain_ms:,} ms")
    assert plan["predicted_ms"] <= plain_ms
    return output


usual = make_suite(100_000, 50, 2)
output = check("100,000 tests on 200 workers", usual, 200)
for items in usual.values():
    rng.shuffle(items)
for test in usual["tests"]:
    rng.shuffle(test["timings_ms"])
    rng.shuffle(test["fixtures"])
assert plan_json(usual, 200) == output, "shuffling the input changed the plan"

usual["chains"] = [[test["name"] for test in usual["tests"]]]
check("one chain of 100,000 tests", usual, 4)
check("tests that need hundreds of fixtures", make_suite(100, 2000, 1000), 8)
check("the most workers, and 50,000 fixtures", make_suite(1000, 50_000, 2), 1_000_000)

lopsided = make_suite(20_000, 5, 0)
for n, test in enumerate(lopsided["tests"]):
    test["fixtures"] = [f"fixture {n % 5}"]
lopsided["tests"].append({"name": "long", "timings_ms": [30_000_000], "fixtures": []})
check("one long test, and 20,000 that would fit on a few of the workers", lopsided, 500)

for title, shape in [
    ("no fixtures", (20, 50, 0, 1)),
    ("each fixture is needed on four shards", (200, 100, 1, 4)),
    ("each shard has three fixtures of its own", (50, 100, 3, 1)),
    ("few tests to a shard", (100, 10, 1, 4)),
    ("just too many tests to plan exactly", (4, 5, 1, 2)),
]:
    plan_ms = json.loads(check(title, make_even_suite(*shape), workers=shape[0]))["predicted_ms"]
    assert EVEN_MS <= plan_ms <= EVEN_MS * 1.01, f"the best plan takes {EVEN_MS:,} ms"
