import ./helpers/workloads { Sample, copies }

test "a package's fixtures are neighbors, despite a slower database and a stray test" {
  // Fixture 0 is the database. One package has 1, 3 and 5, and the other has 2, 4 and 6.
  needs: List<List<Size>> = [[0, 1, 3], [0, 3, 5], [0, 2, 4], [0, 4, 6]]
  bundles = needs.flat_map(fixtures => copies(5, 10, fixtures)) + copies(1, 10, [0, 5, 6])
  clusters = Clusters(Workload { setup_ms: [100, 60, 50, 40, 30, 30, 30], bundles })

  first = each(1, 2)
  positions = [first, first + 2, first + 4].map(fixture => clusters.positions[fixture]).sorted()
  expect positions[2] - positions[0] == 2
  expect clusters.ranks([0, first]) == [clusters.positions[first], clusters.positions[0]]
}

test "each fixture has a position of its own, even one that nothing needs" (sample: Sample) {
  expect Clusters(sample.workload(max_bundles: 40)).positions.sorted() == [0, 1, 2]
}
