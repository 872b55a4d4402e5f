import ./samples { sample_concepts, sample_history }

test "a concept is accepted in the year that it begins, and not in the year that it ends" {
  concepts = sample_history().concepts
  expect [1909, 1910, 1949, 1950].map(year => concepts[1].is_accepted_in(year))
    == [false, true, true, false]
  expect concepts[7].is_accepted_in(9999)
}

test "a name can't end without a successor" {
  var concepts = sample_concepts()
  concepts[4].until = 2000
  expect not is_sound(concepts) and not is_never_lost(concepts, 4)
}

test "a name can't outlast the revision that replaced it" {
  var concepts = sample_concepts()
  concepts[3].until = 1951
  expect not is_sound(concepts) and not follows_its_parents(concepts, 5)
}

test "two species can't hold the same beetles" {
  var concepts = sample_concepts()
  concepts[7].forms.push(1)
  expect not is_sound(concepts) and not inherits_from(concepts, 7, 6)
}

test "a parent has to come earlier" {
  var concepts = sample_concepts()
  concepts[2].parents.push(each(-1, 2, 99))
  expect not is_sound(concepts) and not follows_its_parents(concepts, 2)
}

test "a concept can't have a parent that handed it no beetles" {
  var concepts = sample_concepts()
  concepts[4].parents.push(1)
  expect not is_sound(concepts) and not takes_from_each_parent(concepts, 4)
}

test "a concept has to hold some beetles" {
  lone = Concept { name: sample_concepts()[0].name, from: 1901 }
  expect not is_sound([lone]) and is_sound([Concept { ..lone, forms: [0] }])
}
