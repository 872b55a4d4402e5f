import ./samples { sample_history }

test "each year lists the species that were accepted then" {
  history = sample_history()
  expect listing(history, 1900, []).is_empty()
  expect listing(history, 1949, []) == [1, 2, 3]
  expect listing(history, 1950, []) == [4, 5]
  expect listing(history, 1990, []) == [4, 6, 7]
}

test "filters of one facet widen, and those of two narrow" {
  history = sample_history()
  expect listing(history, 1990, [:region(:wood), :region(:gull)]) == [4, 7]
  expect listing(history, 1990, [:region(:wood), :region(:gull), :color(:green)]) == [4]
}

test "merged names count once" {
  history = sample_history()
  expect [1919, 1920, 1950].map(year => count(history, year, [], :color(:green))) == [1, 2, 2]
  expect listing(history, 1950, [:color(:green), :color(:blue)]) == [4, 5]
}

test "a count heeds the other facets' filters, and not its own facet's" {
  history = sample_history()
  expect count(history, 1990, [:color(:blue)], :color(:green)) == 2
  expect count(history, 1990, [:region(:wood)], :color(:green)) == 1
}

expect toggled([:color(:red)], :color(:blue)) == [:color(:red), :color(:blue)]
expect toggled([:color(:red), :color(:blue)], :color(:red)) == [:color(:blue)]
