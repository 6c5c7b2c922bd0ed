"""For the scripts beside it: compares the program's plans with plans that are made by hand."""
import json
import random
from concurrent.futures import ThreadPoolExecutor

from program import plan_json


def expect_within(percent, suite, workers, hand_ms, title):
    """The plan may be at most this much slower than the one by hand."""
    plan_ms = json.loads(plan_json(suite, workers))["predicted_ms"]
    assert plan_ms * 100 <= hand_ms * (100 + percent), \
        f"{title}: {plan_ms:,} ms is over {percent}% slower than {hand_ms:,} ms by hand"


def expect_drawn_within(percent, draw, seeds):
    """`draw` takes a random.Random, and returns a suite, its count of workers and its time by hand.
    Every seed is tried, so that all the failures are listed."""
    def try_seed(seed):
        expect_within(percent, *draw(random.Random(seed)), title=f"seed {seed}")

    with ThreadPoolExecutor(4) as pool:
        trials = [pool.submit(try_seed, seed) for seed in seeds]
    failures = [repr(trial.exception()) for trial in trials if trial.exception()]
    assert not failures, "\n" + "\n".join(failures)
