import ./workload { Bundle }

// Each fixture has a setup time of its own, so that it can be told by that.
fn kinds_found(needs: [List<Size>]) -> List<List<Int>> {
  work = Workload {
    setup_ms: [900, 500, 400, 300, 30, 20, 10],
    bundles: needs.map(fixtures => Bundle { ms: 1, fixtures }),
  }

  (rows, columns) = find(work) else return []
  [rows, columns].map(axis => axis.lines.map(line => line.setup_ms).sorted())
}

test "rows and columns are found, despite an empty cell and a database that's needed everywhere" {
  var needs = List<List<Size>>()
  for row in 1..=3 {
    for column in 4..=6 { needs.push([0, row, column]) }
  }

  _ = needs.remove(each(0..9))
  expect kinds_found(needs) == [[300, 400, 500], [10, 20, 30]]
}

test "bundles outside the grid have a row and a column with no setup" {
  expect kinds_found([[1, 4], [1, 5], [2, 4], [2, 5], []]) == [[0, 400, 500], [0, 20, 30]]
}

test "one kind of fixture makes no grid" {
  expect kinds_found([[0, 1], [0, 2], [0, 3]]) == []
  expect kinds_found([]) == []
}
