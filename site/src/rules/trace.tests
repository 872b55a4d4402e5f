import ./samples { sample_history }

fn candidates(binomial: Str, dated: Int?) -> List<Int> {
  history = sample_history()
  candidates_of(history, meanings(history, binomial, dated))
}

test "a label from before a split could be any of its parts, however they were treated later" {
  expect candidates("Aurelissa picta", 1919) == [4, 6, 7]
}

test "a label from after a split follows only the part that kept the name" {
  expect candidates("Aurelissa picta", 1921) == [4]
}

test "a label from the year of a revision has both meanings" {
  expect meanings(sample_history(), "Aurelissa picta", 1920) == [0, 2]
}

test "a label with no date, or a date when the name wasn't in use, has every meaning" {
  expect meanings(sample_history(), "Aurelissa picta", none) == [0, 2]
  expect meanings(sample_history(), "Aurelissa picta", each(1850, 1951, 9999)) == [0, 2]
}

expect candidates("Aurelissa montana", 1930) == [6, 7]
expect candidates("Aurelissa montana", 1995) == [6]
expect candidates("Aurelissa ignota", 1930).is_empty()
expect descendants(sample_history(), [1]) == [1, 5, 6, 7]
