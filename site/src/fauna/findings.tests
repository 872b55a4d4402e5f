import ./fauna { holder_in }
import ../rules/features { features_of }

// Takes a beetle from each population of a concept, labels it as a collector of the day would
// have, and describes it truthfully.
test "no real specimen is ever settled wrongly, or has its own species ruled out" {
  set_time_limit(2m)
  for concept in fauna.history.concepts {
    for index in concept.populations {
      specimen = fauna.populations[index]
      evidence = features_of(specimen.traits) + [Feature.region(specimen.regions[0])]
      written = Label { name: concept.name.binomial(), date: "{concept.from}", evidence }
      traced = trace_label(written) else panic("a published name wasn't read")
      truth = holder_in(index, present_year) else panic("a population was lost")
      expect traced.outcome != :contradicted
      expect traced.outcome.still_possible(traced.today).has(truth)
    }
  }
}

test "a specimen isn't filed anywhere before its name was published" {
  traced = trace_label(Label { name: "Aurelissa vidua" }) else panic("no such name")
  expect filing(traced, 1916) == "In 1916, its trail hadn’t begun."
  expect filing(traced, 1917) == "In 1917, it would have been filed under *Aurelissa vidua*."
}
