#!/usr/bin/env python3
"""Plans suites whose fixtures form a grid, and compares each plan with one made by hand."""
import json

from model import run, shard_ms


def make_grid(rows, columns, setup_ms=lambda side, at: 10_000, test_ms=lambda i, j: [100] * 20):
    """The suite, and the tests in each of its cells."""
    cells = [[[{"name": f"t{i}_{j}_{k}", "timings_ms": [ms], "fixtures": [f"a{i}", f"b{j}"]}
               for k, ms in enumerate(test_ms(i, j))] for j in range(columns)] for i in range(rows)]
    fixtures = [{"name": f"{side}{at}", "setup_ms": setup_ms(side, at)}
                for side, count in [("a", rows), ("b", columns)] for at in range(count)]
    return {"fixtures": fixtures, "tests": [test for row in cells for cell in row for test in cell]}, cells


def cut(items, count):
    return [items[len(items) * n // count:len(items) * (n + 1) // count] for n in range(count)]


def by_hand_ms(suite, cells, workers):
    """The fastest way to cut the grid into near-equal rectangles, at most one for each worker."""
    setup_ms = {fixture["name"]: fixture["setup_ms"] for fixture in suite["fixtures"]}
    return min(
        max(shard_ms([test for row in band for j in columns for test in row[j]], setup_ms)
            for band in cut(cells, bands) for columns in cut(range(len(cells[0])), workers // bands))
        for bands in range(1, min(len(cells), workers) + 1))


for rows, columns, workers, hand_ms in [(30, 30, 25, 192_000), (20, 20, 16, 150_000), (4, 30, 21, 62_000)]:
    suite, cells = make_grid(rows, columns)
    assert by_hand_ms(suite, cells, workers) == hand_ms
    plan_ms = json.loads(run(suite, workers))["predicted_ms"]
    assert plan_ms <= hand_ms * 1.05, f"{rows} by {columns}: {plan_ms:,} ms, and {hand_ms:,} by hand"
