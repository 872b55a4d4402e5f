import ../rules/facets { listing }
import ./literature { Work }
import ./plain_trace { plain_trail }

test "the index accepts just the names that the catalog lists, and a synonym points to one" {
  year = each(Work.all).year
  listed = listing(fauna.history, year, []).map(binomial_of)
  for indexed in index_in(year) {
    expect (indexed.standing == "Accepted") == listed.has(indexed.name)
    expect (indexed.standing == "Not yet used") == (year < indexed.since)
    if indexed.standing.strip_prefix("Synonym of *") is some(senior) {
      expect listed.has(senior.trim_suffix("*"))
    }
  }
}

test "the index has every name once, with all of its candidates" {
  index = index_in(2027)
  expect index.map(indexed => indexed.name)
    == Set.of(fauna.history.ids().map(binomial_of)).keys().sorted()
  for indexed in index {
    expect indexed.candidates
      == plain_trail(indexed.name, none, []).candidates.map(binomial_of).join(", ")
  }
}
