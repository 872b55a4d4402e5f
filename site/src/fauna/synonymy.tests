import ../rules/facets { listing }
import ./literature { Work }

test "the index accepts just the names that the catalog lists, and a synonym points to one" {
  year = each(Work.all).year
  listed = listing(fauna.history, year, []).map(binomial_of)
  for indexed in index_in(year) {
    expect (indexed.standing == "Accepted") == listed.has(indexed.name)
    expect (indexed.standing == "Not yet used") == (year < indexed.since)
    if indexed.standing.strip_prefix("Synonym of *") is some(senior) {
      expect listed.has(senior.trim_suffix("*"))
    }
  }
}
