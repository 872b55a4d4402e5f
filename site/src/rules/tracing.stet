// Gathers all that the page says about one label.
import ./features { Feature }
import ./history { History, follows_population }
import ./older_books { OlderLead, older_leads, older_meanings, pinned_meanings }
import ./trace {
  candidates, candidates_of_both, descendants, has_no_repeats, leads_to_a_candidate, on_the_way,
  some_candidate_exists, true_species_is_a_candidate, was_in_use,
}
import ./verdict { Verdict, fits, judge }

pub data Tracing {
  binomial: Text,
  dated: Int?,
  evidence: List<Feature>,
  allows_older_books: Bool,
  // These are the concepts that the label's writer could have meant.
  starts: List<Int>,
  reached: List<Int>,
  today: List<Int>,
  outcome: Verdict,
  // These are the reached concepts that lead to a candidate that hasn't been ruled out.
  followed: List<Int>,
  // The caution names these. They fit the evidence, but only an older book leads to them.
  cautions: List<OlderLead>,
}

pub fn Tracing.new(
  history: History,
  binomial: Str,
  dated: Int?,
  evidence: [Feature],
  allows_older_books: Bool = false,
) -> Tracing {
  claim result.binomial == binomial and result.dated == dated and result.evidence == evidence
  claim result.allows_older_books == allows_older_books
  claim result.starts == pinned_meanings(history, binomial, dated, allows_older_books)
  claim result.today == candidates(history, result.starts)
  claim result.outcome == judge(history, result.today, evidence)
  claim result.cautions
    == older_leads(history, older_meanings(history, binomial, dated), result.today, evidence)
  claim every id: Int {
    result.reached.has(id) == any start in result.starts { history.leads_to(start, id) }
  }

  claim if allows_older_books { result.cautions.is_empty() }

  // A ribbon is lit exactly when it's on a path from a pin to a candidate that's still possible.
  claim every id: Int {
    result.followed.has(id)
      == (result.reached.has(id)
        and any end in result.outcome.still_possible(result.today) { history.leads_to(id, end) })
  }

  // The page says how many meanings and candidates there are, and how many still fit.
  claim has_no_repeats(result.starts) and has_no_repeats(result.today)
  claim if result.outcome is :ambiguous(left) { has_no_repeats(left) }

  // Every name that was ever used leads somewhere, whatever the date on the label.
  claim result.today.is_empty()
    == every concept in history.concepts { concept.name.binomial() != binomial }

  starts = pinned_meanings(history, binomial, dated, allows_older_books)
  prove if starts.size > 0 { not candidates(history, starts).is_empty() } by {
    some_candidate_exists(history, starts, starts[0])
  }

  today = candidates(history, starts)
  outcome = judge(history, today, evidence)
  followed = on_the_way(history, starts, outcome.still_possible(today))
  older = older_meanings(history, binomial, dated)
  prove if allows_older_books {
    every id in candidates(history, older) { today.has(id) }
  } by {
    candidates_of_both(history, starts, older, starts)
  }

  cautions = older_leads(history, older, today, evidence)
  Tracing {
    binomial,
    dated,
    evidence,
    allows_older_books,
    reached: descendants(history, starts),
    starts,
    today,
    outcome,
    followed,
    cautions,
  }
}

// Returns the meanings that were in use in the label's year.
pub fn Tracing.meanings_in_use(self, history: History) -> List<Int> {
  year = @dated else return []
  @starts.filter(id => was_in_use(history.concepts[id], year))
}

// Returns the candidates that aren't ruled out, and then the species that the caution names.
pub fn Tracing.species_in_question(self) -> List<Int> {
  claim every id: Int {
    result.has(id)
      == (@outcome.still_possible(@today).has(id) or any lead in @cautions { lead.species == id })
  }

  @outcome.still_possible(@today) + @cautions.map(lead => lead.species)
}

// A specimen that was rightly labeled, and is truly described, is never sent down the wrong path.
// Each name that it has had since is lit, and no other species is given as the answer.
pub proof fn true_path_is_lit(
  history: History,
  binomial: Str,
  dated: Int?,
  evidence: [Feature],
  allows_older_books: Bool,
  population: Int,
  start: Int,
  today: Int,
) {
  spec concepts = history.concepts

  require 0 <= start <= today < concepts.size
  require concepts[start].name.binomial() == binomial
    and concepts[start].populations.has(population)
  require if dated is some(year) { was_in_use(concepts[start], year) }
  require concepts[today].until is none and concepts[today].populations.has(population)
  require fits(concepts[today], evidence)

  spec traced = Tracing(history, binomial, dated, evidence, allows_older_books)
  claim traced.starts.has(start)
  claim traced.outcome == :settled(today)
    or (traced.outcome is :ambiguous(left) and left.has(today))
  claim every id in start..=today {
    if concepts[id].populations.has(population) { traced.followed.has(id) }
  }

  // The specimen's own population joins each of those names to the pin, and to today's species.
  prove every id in start..=today {
    if concepts[id].populations.has(population) {
      history.leads_to(start, id) and history.leads_to(id, today)
    }
  } by {
    follows_population(history, start, id, population)
    follows_population(history, id, today, population)
  }
}

// People go on using the books that they own. Whichever one a specimen was rightly named from, the
// curator is shown its true species, so long as she describes it truly.
pub proof fn true_species_is_never_hidden(
  history: History,
  binomial: Str,
  dated: Int?,
  evidence: [Feature],
  allows_older_books: Bool,
  population: Int,
  meant: Int,
  today: Int,
) {
  spec concepts = history.concepts

  require 0 <= meant < concepts.size and 0 <= today < concepts.size
  require concepts[meant].name.binomial() == binomial
    and concepts[meant].populations.has(population)
  require if dated is some(year) { concepts[meant].from <= year }
  require concepts[today].until is none and concepts[today].populations.has(population)
  require fits(concepts[today], evidence)

  spec traced = Tracing(history, binomial, dated, evidence, allows_older_books)
  claim traced.outcome.still_possible(traced.today).has(today)
    or any lead in traced.cautions { lead.species == today }

  true_species_is_a_candidate(history, [meant], meant, today, population)
}

// Allowing for older books loses no candidate, and adds exactly the older-book species.
pub proof fn older_books_add_just_their_species(
  history: History,
  binomial: Str,
  dated: Int?,
  evidence: [Feature],
) {
  spec by_default = Tracing(history, binomial, dated, evidence)
  spec allowing = Tracing(history, binomial, dated, evidence, allows_older_books: true)

  claim every id: Int {
    allowing.today.has(id)
      == (by_default.today.has(id)
        or candidates(history, older_meanings(history, binomial, dated)).has(id))
  }

  older = older_meanings(history, binomial, dated)
  candidates_of_both(history, by_default.starts, older, allowing.starts)
}

// With no evidence, or evidence that fits no candidate, every ribbon within reach is lit.
pub proof fn only_evidence_dims_a_ribbon(
  history: History,
  binomial: Str,
  dated: Int?,
  evidence: [Feature],
  allows_older_books: Bool,
  id: Int,
) {
  spec traced = Tracing(history, binomial, dated, evidence, allows_older_books)

  require evidence.is_empty() or traced.outcome is :contradicted
  require traced.reached.has(id)

  claim traced.followed.has(id)

  leads_to_a_candidate(history, traced.starts, id)
  prove every end in traced.today { traced.outcome.still_possible(traced.today).has(end) }
}
