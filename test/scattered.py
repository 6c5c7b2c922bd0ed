#!/usr/bin/env python3
"""Plans packages that share nearly free fixtures, and compares each plan with one made by hand."""
import json
import random
from concurrent.futures import ThreadPoolExecutor

from model import shard_ms
from program import plan_json


def make_packages(sizes, file_ms, own_ms=8000, common_ms=(10_000,) * 4, vary=lambda ms: ms):
    """The suite, and each package's tests. Test J of each needs the file J, and a common fixture for each
    bit that's set in J."""
    packages = [[{"name": f"t{p}_{j}", "timings_ms": [vary(100)],
                  "fixtures": [f"p{p}", f"h{j}", *(f"g{bit}" for bit in range(len(common_ms)) if j >> bit & 1)]}
                 for j in range(size)] for p, size in enumerate(sizes)]
    costs = [("p", [own_ms] * len(sizes)), ("h", [file_ms] * max(sizes)), ("g", common_ms)]
    fixtures = [{"name": f"{kind}{at}", "setup_ms": vary(ms)} for kind, each in costs for at, ms in enumerate(each)]
    return {"fixtures": fixtures, "tests": [test for package in packages for test in package]}, packages


def by_hand_ms(suite, packages, workers):
    """A package for each worker. With fewer workers they're dealt in turn, and with more they're cut up."""
    setup_ms = {fixture["name"]: fixture["setup_ms"] for fixture in suite["fixtures"]}
    count = max(workers // len(packages), 1)
    parts = [tests[len(tests) * n // count:len(tests) * (n + 1) // count] for tests in packages for n in range(count)]
    return max(shard_ms(sum(parts[worker::workers], []), setup_ms) for worker in range(workers))


def draw_packages(rng):
    """Their sizes and times may be even or not."""
    count, size = rng.choice([2, 3, 5, 8, 12, 20, 32]), rng.choice([30, 300, 1000, 1000])
    least, most = rng.choice([(size, size), (size, size), (size, size), (size * 4 // 5, size * 6 // 5), (size // 10, size)])
    vary = rng.choice([lambda ms: ms, lambda ms: ms, lambda ms: round(ms * rng.uniform(0.5, 1.5)),
                       lambda ms: 1 + int(ms * rng.lognormvariate(0, 0.7))])
    return make_packages([rng.randint(least, most) for _ in range(count)], rng.choice([1, 2, 5, 10, 30]),
                         rng.choice([2000, 8000, 8000, 20_000]),
                         [rng.choice([3000, 10_000, 30_000])] * rng.randint(0, 6), vary)


def compare(seed):
    """How many times as long the plan takes as the one by hand."""
    rng = random.Random(seed)
    suite, packages = draw_packages(rng)
    count = len(packages)
    workers = rng.choice([count, count, count, count + 1, count * 2, max(count // 2, 2), rng.randint(2, 40)])
    return json.loads(plan_json(suite, workers))["predicted_ms"] / by_hand_ms(suite, packages, workers)


for count, file_ms, hand_ms in [(8, 1, 149_000), (32, 10, 158_000)]:
    suite, packages = make_packages([1000] * count, file_ms)
    assert by_hand_ms(suite, packages, count) == hand_ms
    plan_ms = json.loads(plan_json(suite, count))["predicted_ms"]
    assert plan_ms <= hand_ms * 1.05, f"{count} packages: {plan_ms:,} ms, and {hand_ms:,} by hand"

with ThreadPoolExecutor(4) as pool:
    slow = {seed: round(ratio, 2) for seed, ratio in enumerate(pool.map(compare, range(60))) if ratio > 1.1}
assert not slow, f"these seeds' plans are over 10% slower than by hand: {slow}"
