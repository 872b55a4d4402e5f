import ./samples { sample_history }

test "a beetle is filed by a revision from that revision's own year" {
  expect [1919, 1920, 1949, 1950, 2027].map(year => filing_in(sample_history(), [1], year).species)
    == [[0], [3], [3], [5], [6]]
}

test "a filing has each species that the forms were in, once and alphabetically" {
  history = sample_history()
  expect filing_in(history, [1, 2], 1900) == Filing { species: [], may_be_undescribed: true }
  expect filing_in(history, [1, 2], 1909) == Filing { species: [0], may_be_undescribed: true }
  expect filing_in(history, [1, 2], 1910) == Filing { species: [1, 0] }
  expect filing_in(history, [1, 2], 1950) == Filing { species: [5] }
}
