#!/usr/bin/env python3
"""Plans suites whose fixtures form a grid, and compares each plan with one made by hand."""
from by_hand import expect_drawn_within, expect_within
from model import shard_ms


def make_grid(rows, columns, setup_ms=lambda side, at: 10_000, test_ms=lambda i, j: [100] * 20):
    """The suite, and the tests in each of its cells."""
    cells = [[[{"name": f"t{i}_{j}_{k}", "timings_ms": [ms], "fixtures": [f"a{i}", f"b{j}"]}
               for k, ms in enumerate(test_ms(i, j))] for j in range(columns)] for i in range(rows)]
    fixtures = [{"name": f"{side}{at}", "setup_ms": setup_ms(side, at)}
                for side, count in [("a", rows), ("b", columns)] for at in range(count)]
    return {"fixtures": fixtures, "tests": [test for row in cells for cell in row for test in cell]}, cells


def cut(items, count):
    return [items[len(items) * n // count:len(items) * (n + 1) // count] for n in range(count)]


def by_hand_ms(suite, cells, workers):
    """The fastest way to cut the grid into near-equal rectangles, at most one for each worker."""
    setup_ms = {fixture["name"]: fixture["setup_ms"] for fixture in suite["fixtures"]}
    return min(
        max(shard_ms([test for row in band for j in columns for test in row[j]], setup_ms)
            for band in cut(cells, bands) for columns in cut(range(len(cells[0])), workers // bands))
        for bands in range(1, min(len(cells), workers) + 1))


def draw_grid(rng):
    """Its fixtures' and tests' times may be even, random, or follow a pattern."""
    rows, columns = rng.randint(2, 32), rng.randint(2, 32)
    setups = {side: rng.choice([1000, 10_000, 10_000, 30_000]) for side in "ab"}
    spread_setup = rng.choice([lambda at: 1, lambda at: 1, lambda at: rng.uniform(0.8, 1.2),
                               lambda at: rng.uniform(0.1, 1.9), lambda at: rng.lognormvariate(0, 0.7),
                               lambda at: 0.5 + at % 2, lambda at: 0.5 + at / 16])
    scale = [rng.uniform(0.3, 1.7) for _ in range(rows + columns)]
    spread_test = rng.choice([lambda i, j: 1, lambda i, j: rng.uniform(0.5, 1.5),
                              lambda i, j: rng.lognormvariate(0, 1), lambda i, j: 0.5 + (i + j) % 2,
                              lambda i, j: scale[i] * scale[rows + j]])
    size, usual_ms = rng.choice([1, 5, 20, 20]), rng.choice([100, 100, 1000])
    least, most = rng.choice([(size, size), (size, size), (1, size * 2), (0, size * 2)])
    if rng.random() < 0.4:  # The plan by hand is hardest to match if the times are nearly even.
        spread = rng.choice([0, 0.1, 0.5])
        return make_grid(rows, columns, lambda side, at: round(10_000 * (1 + spread * rng.uniform(-0.3, 0.3))),
                         lambda i, j: [round(100 * (1 + spread * rng.uniform(-1, 1))) for _ in range(size)])
    return make_grid(rows, columns, lambda side, at: round(setups[side] * spread_setup(at)),
                     lambda i, j: [1 + int(usual_ms * spread_test(i, j)) for _ in range(rng.randint(least, most))])


def draw(rng):
    (suite, cells), workers = draw_grid(rng), rng.choice([rng.randint(2, 64), rng.randint(2, 8) * rng.randint(1, 8)])
    return suite, workers, by_hand_ms(suite, cells, workers)


for rows, columns, workers, hand_ms in [(30, 30, 25, 192_000), (20, 20, 16, 150_000), (4, 30, 21, 62_000)]:
    suite, cells = make_grid(rows, columns)
    assert by_hand_ms(suite, cells, workers) == hand_ms
    expect_within(5, suite, workers, hand_ms, f"{rows} by {columns}")

# By hand, each worker gets 5 by 5 cells.
suite, cells = make_grid(50, 100)
expect_within(5, suite, 200, 200_000, "100,000 tests")

expect_drawn_within(10, draw, seeds=range(100))
