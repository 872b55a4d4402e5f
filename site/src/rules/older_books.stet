// People go on using the books that they own, so a label may have a meaning that had already ended.
import ./features { Feature }
import ./history { History }
import ./trace { candidates_of, has_no_repeats, leads_to_any, meanings }
import ./verdict { fits, mismatches }

// Returns the meanings of a name that had ended before a label's year, however long before.
pub fn older_meanings(history: History, binomial: Str, dated: Int?) -> List<Int> {
  claim every id in result { 0 <= id < history.concepts.size }
  claim every id, concept in history.concepts {
    result.has(id)
      == (concept.name.binomial() == binomial
        and dated is some(year)
        and concept.until is some(until)
        and until < year)
  }

  year = dated else return []
  history.ids().filter(
    id => (history.concepts[id].until else year) < year
      and history.concepts[id].name.binomial() == binomial
  )
}

// Returns the meanings that a label is followed from.
pub fn pinned_meanings(
  history: History,
  binomial: Str,
  dated: Int?,
  allows_older_books: Bool,
) -> List<Int> {
  claim has_no_repeats(result)
  claim every id in result { 0 <= id < history.concepts.size }
  claim every id: Int {
    result.has(id)
      == (meanings(history, binomial, dated).has(id)
        or (allows_older_books and older_meanings(history, binomial, dated).has(id)))
  }

  // No collector had a book that wasn't out yet.
  claim every id in result {
    meanings(history, binomial, dated).has(id)
      or (dated is some(year) and history.concepts[id].from < year)
  }

  own = meanings(history, binomial, dated)
  if not allows_older_books { return own }
  older = older_meanings(history, binomial, dated)
  history.ids().filter(id => own.has(id) or older.has(id))
}

// One of today's species, and the latest older meaning that leads to it.
pub data OlderLead { species: Int, meaning: Int }

// Finds the species that fit the evidence, and that the older meanings would add to the candidates.
pub fn older_leads(
  history: History,
  older: [Int],
  candidates: [Int],
  evidence: [Feature],
) -> List<OlderLead> {
  require every id in older { 0 <= id < history.concepts.size }
  spec concepts = history.concepts

  claim never panics
  claim result.all_distinct(lead => lead.species)
  claim if every id in candidates_of(history, older) { candidates.has(id) } { result.is_empty() }
  claim every id: Int {
    (any lead in result { lead.species == id })
      == (candidates_of(history, older).has(id)
        and not candidates.has(id)
        and fits(concepts[id], evidence))
  }

  claim every lead in result {
    older.has(lead.meaning)
      and history.leads_to(lead.meaning, lead.species)
      and every other in older {
        if history.leads_to(other, lead.species) {
          concepts[other].from <= concepts[lead.meaning].from
        }
      }
  }

  candidates_of(history, older)
    .filter(id => not candidates.has(id) and mismatches(history.concepts[id], evidence).is_empty())
    .map(species => OlderLead { species, meaning: latest_leading_to(history, older, species) })
}

fn latest_leading_to(history: History, older: [Int], species: Int) -> Int {
  leading = older.filter(id => leads_to_any(history, id, [species]))
  leading.max_by(id => history.concepts[id].from) else panic("no older meaning leads there")
}
