#!/usr/bin/env python3
"""Draws suites that are made of packages, and compares each plan with one made package by package.

A package has fixtures of its own. Its tests may also need some that the whole suite shares, and now
and then another package's. The program isn't told about the packages, and the names don't show them.
"""
from by_hand import expect_drawn_within
from model import bundles_of, plain_plan_ms


def draw_suite(rng):
    """The suite lists its tests package by package."""
    def new_name():
        return f"{rng.getrandbits(64):x}"

    def new_fixtures(count, most_ms):
        return [{"name": new_name(), "setup_ms": rng.randrange(most_ms)} for _ in range(count)]

    most_own, most_own_ms = rng.choice([1, 3, 10, 25]), rng.choice([2000, 20_000])
    package_count = rng.choice([4, 10, 30, 100])
    packages = [new_fixtures(rng.randint(1, most_own), most_own_ms) for _ in range(package_count)]
    common = new_fixtures(rng.choice([0, 1, 3, 6]), 60_000)
    size, most_needed = rng.choice([10, 40, 150]), rng.choice([1, 2, 4])
    common_chance, stray_chance = rng.choice([0.1, 0.5, 0.9]), rng.choice([0, 0, 0.01, 0.05])

    tests = []
    for own in packages:
        for _ in range(rng.randint(size // 3, size * 2)):
            needed = rng.choices(own, k=rng.randint(1, most_needed))
            needed += [fixture for fixture in common if rng.random() < common_chance]
            if rng.random() < stray_chance:
                needed.append(rng.choice(rng.choice(packages)))
            tests.append({"name": new_name(), "timings_ms": [int(rng.lognormvariate(6.5, 1.2))],
                          "fixtures": [fixture["name"] for fixture in needed]})
    return {"fixtures": sum(packages, common), "tests": tests, "chains": []}


def draw(rng):
    suite, workers = draw_suite(rng), rng.choice([2, 4, 8, 16, 32, 64])
    return suite, workers, plain_plan_ms(suite, bundles_of(suite), workers)


# In suite 391, nearly every test needs fixtures that are far slower than its package's own.
expect_drawn_within(5, draw, seeds=[*range(120), 391])
