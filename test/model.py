"""For the scripts beside it: works out times without the program."""
import bisect
import math
import statistics


def predict(suite):
    """Each test's time, worked out from the timings in the suite."""
    def median(times):
        return math.ceil(statistics.median(times))

    known = {test["name"]: median(test["timings_ms"]) or 1
             for test in suite["tests"] if test["timings_ms"]}
    users = {}
    for test in suite["tests"]:
        if test["name"] in known:
            for fixture in test["fixtures"]:
                users.setdefault(fixture, set()).add(test["name"])
    medians = {fixture: median([known[name] for name in names]) for fixture, names in users.items()}
    usual_ms = median(known.values()) if known else 1000

    def guess(test):
        return max((medians[name] for name in test["fixtures"] if name in medians), default=usual_ms)

    return {test["name"]: known.get(test["name"]) or guess(test) for test in suite["tests"]}


def bundles_of(suite):
    """The time and the fixtures of each bundle. These suites' chains don't overlap."""
    test_ms = predict(suite)
    needs = {test["name"]: test["fixtures"] for test in suite["tests"]}
    chained = {name for chain in suite["chains"] for name in chain}
    bundles = suite["chains"] + [[name] for name in needs if name not in chained]
    return [(sum(test_ms[name] for name in bundle), {each for name in bundle for each in needs[name]})
            for bundle in bundles]


def plain_plan_ms(suite, bundles, workers):
    """The time of a plain plan, which takes the suite's bundles in this order and fills one shard after
    another. It's the fastest there is if each test or chain can have a worker to itself."""
    setup_ms = {fixture["name"]: fixture["setup_ms"] for fixture in suite["fixtures"]}
    alone_ms = [ms + sum(setup_ms[name] for name in fixtures) for ms, fixtures in bundles]

    def fits(limit_ms):
        shards, shard_ms, paid = 1, 0, set()
        for (ms, fixtures), fresh_ms in zip(bundles, alone_ms):
            shard_ms += ms + sum(setup_ms[name] for name in fixtures - paid)
            if shard_ms > limit_ms:
                shards, shard_ms, paid = shards + 1, fresh_ms, set()
            paid |= fixtures
        return shards <= workers

    limits = range(max(alone_ms), sum(alone_ms) + 1)
    return limits[bisect.bisect_left(limits, True, key=fits)]


def shard_ms(tests, setup_ms):
    """How long these tests take on one shard. Each has one timing."""
    needed = {name for test in tests for name in test["fixtures"]}
    return sum(test["timings_ms"][0] for test in tests) + sum(setup_ms[name] for name in needed)
