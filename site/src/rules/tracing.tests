import ./samples { sample_history }

test "evidence narrows the ribbons that a label could have followed, and drops no candidate" {
  traced = Tracing(sample_history(), "Aurelissa picta", 1905, [:region(:mountains)])
  expect traced.reached == [0, 2, 3, 4, 5, 6, 7] and traced.candidates == [4, 6, 7]
  expect traced.verdict == :settled(6) and traced.lit == [0, 3, 5, 6]
}

test "evidence that fits nothing leaves every ribbon lit" {
  traced = Tracing(sample_history(), "Aurelissa montana", 1930, [:color(:red)])
  expect traced.verdict == :contradicted and traced.lit == [3, 5, 6, 7]
}
