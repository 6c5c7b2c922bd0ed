const suite_json = """
  \{"fixtures": [\{"name": "cache", "setup_ms": 5}, \{"name": "database", "setup_ms": 50},
                \{"name": "free", "setup_ms": 0}, \{"name": "unused", "setup_ms": 1}],
   "tests": [\{"name": "a", "timings_ms": [10], "fixtures": ["cache", "database"]},
             \{"name": "b", "timings_ms": [20], "fixtures": ["database", "free"]},
             \{"name": "c", "timings_ms": [70]}],
   "chains": [["b", "a"]]}
  """

test "a bundle has its tests' time, and each of their fixtures once" {
  expect Workload(Suite(input.parse(suite_json))) == Workload {
    setup_ms: [50, 5, 1],
    bundles: [Bundle { ms: 30, fixtures: [0, 1] }, Bundle { ms: 70, fixtures: [] }],
  }
}

test "a fixture's users are the bundles that need it" {
  expect Workload(Suite(input.parse(suite_json))).users() == [[0], [0], []]
}

test "the floor is the longest bundle or an even share, whichever is more" {
  work = Workload(Suite(input.parse(suite_json)))
  expect work.floor_ms(1) == 155
  expect work.floor_ms(2) == 85
}
