// Follows the name on a label through the revisions, to the species that it could be today.
import ./history { Concept, History, chains_join, ends_before_successors, follows_form }

// The page counts these lists of concepts, so none may hold one twice.
pub spec fn has_no_repeats(ids: [Int]) -> Bool { ids.all_distinct(id => id) }

// A label from the year of a revision may have been written before it or after it.
pub fn was_in_use(concept: Concept, year: Int) -> Bool {
  claim result == (concept.from <= year and not (concept.until is some(until) and until < year))

  concept.from <= year <= (concept.until else year)
}

// Returns the concepts that a label's writer could have meant. If the label has no date, or the
// name wasn't in use then, there's no telling which book they had, so no meaning is ruled out.
pub fn meanings(history: History, binomial: Str, dated: Int?) -> List<Int> {
  spec concepts = history.concepts
  spec is_in_use = dated is some(year) and any concept in concepts {
    concept.name.binomial() == binomial and was_in_use(concept, year)
  }

  claim has_no_repeats(result)
  claim every id in result { 0 <= id < concepts.size }
  claim every id in 0..concepts.size {
    result.has(id)
      == (concepts[id].name.binomial() == binomial
        and (not is_in_use or (dated is some(year) and was_in_use(concepts[id], year))))
  }

  all = history.ids().filter(id => history.concepts[id].name.binomial() == binomial)
  year = dated else return all
  current = all.filter(id => was_in_use(history.concepts[id], year))
  if current.is_empty() { all } else { current }
}

// Returns the starts, and every concept that they lead to.
pub fn descendants(history: History, starts: [Int]) -> List<Int> {
  claim has_no_repeats(result)
  claim every id in result { 0 <= id < history.concepts.size }
  claim every id in 0..history.concepts.size {
    result.has(id) == any start in starts { history.leads_to(start, id) }
  }

  // Parents come before their children, so one pass finds them all.
  var found = List<Int>()
  for id, concept in history.concepts {
    invariant every done in found { 0 <= done < id }

    // Of the concepts so far, just those that a start leads to have been found.
    invariant every done in 0..id {
      found.has(done) == any start in starts { history.leads_to(start, done) }
    }

    if starts.has(id) or concept.parents.any(parent => found.has(parent)) { found.push(id) }
  }

  found
}

// Returns all of today's species that the starts lead to.
pub fn candidates_of(history: History, starts: [Int]) -> List<Int> {
  claim has_no_repeats(result)
  claim every id in result { 0 <= id < history.concepts.size }
  claim every id in 0..history.concepts.size {
    result.has(id)
      == (history.concepts[id].until is none
        and any start in starts { history.leads_to(start, id) })
  }

  descendants(history, starts).filter(id => history.concepts[id].until is none)
}

// Returns the concepts that lie on some path from a start to an end.
pub fn on_the_way(history: History, starts: [Int], ends: [Int]) -> List<Int> {
  claim every id in result { 0 <= id < history.concepts.size }
  claim every id in 0..history.concepts.size {
    result.has(id)
      == ((any start in starts { history.leads_to(start, id) })
        and any end in ends { history.leads_to(id, end) })
  }

  descendants(history, starts).filter(id => leads_to_any(history, id, ends))
}

pub fn leads_to_any(history: History, start: Int, ends: [Int]) -> Bool {
  claim result == any end in ends { history.leads_to(start, end) }

  reached = descendants(history, [start])
  ends.any(end => reached.has(end))
}

// If a specimen was rightly named in its day, then its true species is among the candidates.
pub proof fn true_species_is_a_candidate(
  history: History,
  starts: [Int],
  start: Int,
  true_species: Int,
  form: Int,
) {
  require starts.has(start) and 0 <= start < history.concepts.size
  require 0 <= true_species < history.concepts.size and history.concepts[true_species].until is none
  require history.concepts[start].forms.has(form)
  require history.concepts[true_species].forms.has(form)
  claim candidates_of(history, starts).has(true_species)

  if start <= true_species {
    follows_form(history, start, true_species, form)
  } else {
    // This can't happen, since today's species would lead to the start, and so would have ended.
    follows_form(history, true_species, start, form)
    ends_before_successors(history, true_species, start)
  }
}

// Following two lists of meanings together gives the candidates of each, and no others.
pub proof fn candidates_of_both(history: History, first: [Int], second: [Int], both: [Int]) {
  require every id: Int { both.has(id) == (first.has(id) or second.has(id)) }
  claim every id: Int {
    candidates_of(history, both).has(id)
      == (candidates_of(history, first).has(id) or candidates_of(history, second).has(id))
  }
}

// No name is a dead end.
pub proof fn some_candidate_exists(history: History, starts: [Int], start: Int) {
  require starts.has(start) and 0 <= start < history.concepts.size
  claim not candidates_of(history, starts).is_empty()

  follow_to_today(history, starts, start, start)
}

// Nor is any ribbon that a label reaches.
pub proof fn leads_to_a_candidate(history: History, starts: [Int], id: Int) {
  require any start in starts { history.leads_to(start, id) }
  claim any end in candidates_of(history, starts) { history.leads_to(id, end) }

  some_candidate_exists(history, [id], id)
  end = candidates_of(history, [id])[0]
  if starts.first_where(start => history.leads_to(start, id)) is some(start) {
    chains_join(history, start, id, end)
  }
}

proof fn follow_to_today(history: History, starts: [Int], start: Int, reached: Int) {
  require starts.has(start) and history.leads_to(start, reached)
  claim not candidates_of(history, starts).is_empty()
  decreases history.concepts.size - reached

  if history.concepts.find_where(concept => concept.parents.has(reached)) is some(child) {
    follow_to_today(history, starts, start, child)
  }
}
