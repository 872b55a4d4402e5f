import ../rules/facets { listing }
import ./literature { Work }

test "the index accepts just the names that the catalog lists, and a synonym points to one" {
  year = each(Work.all).year
  listed = listing(fauna.history, year, []).map(binomial_of)
  for entry in entries_in(year) {
    expect (entry.standing == "Accepted") == listed.has(entry.name)
    expect (entry.standing == "Not yet used") == (year < entry.since)
    if entry.standing.strip_prefix("Synonym of *") is some(senior) {
      expect listed.has(senior.trim_suffix("*"))
    }
  }
}
