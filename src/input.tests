test "only the tests and their names are required" {
  expect parse(`{"tests": [{"name": "a"}]}`) == Input { tests: [Test { name: "a" }] }
  expect parse(`{}`) fails json.Error { path: "tests", .. }
}

test "a misspelled field is refused" {
  expect parse(`{"tests": [], "chain": []}`) fails json.Error { path: "chain", .. }
}

test "a field that's given twice is refused, so that neither list is lost" {
  expect parse(`{"tests": [{"name": "a"}], "tests": []}`) fails json.Error { path: "tests", .. }
}

test "a timing is a whole number of milliseconds, and isn't negative" {
  timing = each("-1", "1.5", `"1"`, "null", "9007199254740992")
  expect parse(`{"tests": [{"name": "a", "timings_ms": [` + timing + "]}]}") fails json.Error {
    path: "tests[0].timings_ms[0]",
    ..,
  }
}

test "a name fits on one line" {
  name = each(`""`, `"a\nb"`, `"a\r"`, `"\u001b[2J"`, `"\u001f"`, `"\u007f"`)
  expect parse(`{"tests": [{"name": ` + name + "}]}") fails json.Error { path: "tests[0].name", .. }
}

test "normalizing sorts all but the inside of a chain" {
  input = Input {
    fixtures: [Fixture { name: "y", setup_ms: 1 }, Fixture { name: "x", setup_ms: 2 }],
    tests: [Test { name: "b", timings_ms: [9, 3], fixtures: ["y", "x"] }, Test { name: "a" }],
    chains: [["d", "c"], ["b", "a"]],
  }

  expect input.normalized() == Input {
    fixtures: [Fixture { name: "x", setup_ms: 2 }, Fixture { name: "y", setup_ms: 1 }],
    tests: [Test { name: "a" }, Test { name: "b", timings_ms: [3, 9], fixtures: ["x", "y"] }],
    chains: [["b", "a"], ["d", "c"]],
  }
}
