// Works out what a settled specimen's beetle was called in some year. Today's species isn't enough
// to go by, since it may join populations that an older book kept apart.
import ./history { History }
import ./tracing { Tracing }
import ./verdict { mismatches }

// Returns those of a species' populations that a specimen could be from.
pub fn possible_populations(history: History, traced: Tracing, species: Int) -> List<Int> {
  all = history.concepts[species].populations
  if all.size == 1 { return all }
  agreeing = all.filter(population => agrees_with(history, traced, population))
  if agreeing.is_empty() { all } else { agreeing }
}

// An older book counts even if it isn't allowed for. It raises no caution when it leads to the same
// species today, but it may have meant another of that species' populations.
fn agrees_with(history: History, traced: Tracing, population: Int) -> Bool {
  var is_named = false
  for id, concept in history.concepts {
    if not concept.populations.has(population) { continue }
    if not mismatches(concept, traced.evidence).is_empty() { return false }
    was_out = traced.dated is some(year) and concept.from <= year
    if traced.starts.has(id) or (was_out and concept.name.binomial() == traced.binomial) {
      is_named = true
    }
  }

  is_named
}

// The species that a beetle could have been in some year, alphabetically. There's usually just one.
pub data Filing { species: List<Int>, may_be_undescribed: Bool = false }

pub fn filing_in(history: History, populations: [Int], year: Int) -> Filing {
  holders = populations.map(population => history.holder_in(population, year))
  Filing {
    species: Set.of(holders.filter_map(holder => holder))
      .keys()
      .sorted_by(id => alphabetical(history, id)),
    may_be_undescribed: holders.has(none),
  }
}

pub fn Filing.is_in_doubt(self) -> Bool {
  @species.size > 1 or (@species.size == 1 and @may_be_undescribed)
}

// Filings go alphabetically, and the one with no name goes last.
pub fn Filing.order(self, history: History) -> (Bool, List<(Text, Int)>, Bool) {
  (@species.is_empty(), @species.map(id => alphabetical(history, id)), @may_be_undescribed)
}

// Two species may have the same name, so the id breaks a tie.
fn alphabetical(history: History, id: Int) -> (Text, Int) {
  (history.concepts[id].name.binomial(), id)
}
