#!/usr/bin/env python3
"""Plans packages that share nearly free data files, and compares each plan with one made by hand."""
from by_hand import expect_drawn_within, expect_within
from model import shard_ms


def make_packages(sizes, file_ms, own_ms=8000, common_ms=(10_000,) * 4, vary=lambda ms: ms):
    """The suite, and each package's tests. Test J of each needs the file J, and a common fixture for each
    bit that's set in J."""
    packages = [[{"name": f"t{p}_{j}", "timings_ms": [vary(100)],
                  "fixtures": [f"p{p}", f"h{j}", *(f"g{bit}" for bit in range(len(common_ms)) if j >> bit & 1)]}
                 for j in range(size)] for p, size in enumerate(sizes)]
    costs = [("p", [own_ms] * len(sizes)), ("h", [file_ms] * max(sizes)), ("g", common_ms)]
    fixtures = [{"name": f"{kind}{at}", "setup_ms": vary(ms)} for kind, each in costs for at, ms in enumerate(each)]
    return {"fixtures": fixtures, "tests": [test for package in packages for test in package]}, packages


def by_hand_ms(suite, packages, workers):
    """A package for each worker. With fewer workers they're dealt in turn, and with more they're cut up."""
    setup_ms = {fixture["name"]: fixture["setup_ms"] for fixture in suite["fixtures"]}
    count = max(workers // len(packages), 1)
    parts = [tests[len(tests) * n // count:len(tests) * (n + 1) // count] for tests in packages for n in range(count)]
    return max(shard_ms(sum(parts[worker::workers], []), setup_ms) for worker in range(workers))


def draw_packages(rng):
    """Their sizes and times may be even or not."""
    count, size = rng.choice([2, 3, 5, 8, 12, 20, 32]), rng.choice([30, 300, 1000, 1000])
    least, most = rng.choice([(size, size), (size, size), (size, size), (size * 4 // 5, size * 6 // 5), (size // 10, size)])
    vary = rng.choice([lambda ms: ms, lambda ms: ms, lambda ms: round(ms * rng.uniform(0.5, 1.5)),
                       lambda ms: 1 + int(ms * rng.lognormvariate(0, 0.7))])
    return make_packages([rng.randint(least, most) for _ in range(count)], rng.choice([1, 2, 5, 10, 30]),
                         rng.choice([2000, 8000, 8000, 20_000]),
                         [rng.choice([3000, 10_000, 30_000])] * rng.randint(0, 6), vary)


def draw(rng):
    suite, packages = draw_packages(rng)
    count = len(packages)
    workers = rng.choice([count, count, count, count + 1, count * 2, max(count // 2, 2), rng.randint(2, 40)])
    return suite, workers, by_hand_ms(suite, packages, workers)


for count, file_ms, hand_ms in [(8, 1, 149_000), (32, 10, 158_000)]:
    suite, packages = make_packages([1000] * count, file_ms)
    assert by_hand_ms(suite, packages, count) == hand_ms
    expect_within(5, suite, count, hand_ms, f"{count} packages")

expect_drawn_within(10, draw, seeds=range(60))
