// Gathers all that the page says about one label.
import ./features { Feature }
import ./history { History, follows_form }
import ./older_books { OlderLead, older_leads, older_meanings, pinned_meanings }
import ./specimen { Specimen }
import ./trace {
  candidates_of, candidates_of_both, descendants, has_no_repeats, leads_to_a_candidate, on_the_way,
  some_candidate_exists, true_species_is_a_candidate, was_in_use,
}
import ./verdict { Verdict, fits, judge }

pub data Tracing {
  binomial: Text,
  dated: Int?,
  evidence: List<Feature>,
  allows_older_books: Bool,
  // These are the concepts that the label's writer could have meant.
  pins: List<Int>,
  // These are the pins, and every concept that they lead to.
  reached: List<Int>,
  // These are the reached concepts that are today's species.
  candidates: List<Int>,
  verdict: Verdict,
  // These are the reached concepts that lead to a candidate that hasn't been ruled out.
  lit: List<Int>,
  // The caution names these. They fit the evidence, but only an older book leads to them.
  cautions: List<OlderLead>,
}

pub fn Tracing.new(
  history: History,
  binomial: Str,
  dated: Int?,
  evidence: [Feature],
  allows_older_books: Bool = false,
) -> Tracing {
  claim result.binomial == binomial and result.dated == dated and result.evidence == evidence
  claim result.allows_older_books == allows_older_books
  claim result.pins == pinned_meanings(history, binomial, dated, allows_older_books)
  claim result.candidates == candidates_of(history, result.pins)
  claim result.verdict == judge(history, result.candidates, evidence)
  claim result.cautions
    == older_leads(history, older_meanings(history, binomial, dated), result.candidates, evidence)
  claim every id: Int {
    result.reached.has(id) == any start in result.pins { history.leads_to(start, id) }
  }

  claim if allows_older_books { result.cautions.is_empty() }

  // A ribbon is lit exactly when it's on a path from a pin to a candidate that's still possible.
  claim every id: Int {
    result.lit.has(id)
      == (result.reached.has(id) and any end in result.possible() { history.leads_to(id, end) })
  }

  // The page says how many meanings and candidates there are, and how many still fit.
  claim has_no_repeats(result.pins) and has_no_repeats(result.candidates)
  claim if result.verdict is :ambiguous(left) { has_no_repeats(left) }

  // Every name that was ever used leads somewhere, whatever the date on the label.
  claim result.candidates.is_empty()
    == every concept in history.concepts { concept.name.binomial() != binomial }

  pins = pinned_meanings(history, binomial, dated, allows_older_books)
  prove if pins.size > 0 { not candidates_of(history, pins).is_empty() } by {
    some_candidate_exists(history, pins, pins[0])
  }

  candidates = candidates_of(history, pins)
  verdict = judge(history, candidates, evidence)
  lit = on_the_way(history, pins, verdict.still_possible(candidates))
  older = older_meanings(history, binomial, dated)
  prove if allows_older_books {
    every id in candidates_of(history, older) { candidates.has(id) }
  } by {
    candidates_of_both(history, pins, older, pins)
  }

  cautions = older_leads(history, older, candidates, evidence)
  Tracing {
    binomial,
    dated,
    evidence,
    allows_older_books,
    reached: descendants(history, pins),
    pins,
    candidates,
    verdict,
    lit,
    cautions,
  }
}

// Returns the meanings that were in use in the label's year.
pub fn Tracing.meanings_in_use(self, history: History) -> List<Int> {
  year = @dated else return []
  @pins.filter(id => was_in_use(history.concepts[id], year))
}

// Returns the candidates that aren't ruled out.
pub fn Tracing.possible(self) -> List<Int> {
  claim every id: Int {
    result.has(id) == @verdict.still_possible(@candidates).has(id)
  }

  @verdict.still_possible(@candidates)
}

// Returns the species that the caution names.
pub fn Tracing.cautioned(self) -> List<Int> { @cautions.map(lead => lead.species) }

// A label is Ready if it's settled, and no caution stands.
pub spec fn Tracing.is_ready(self) -> Bool { @verdict is :settled(_) and @cautions.is_empty() }

// Returns every species that the specimen could be, by any book.
pub fn Tracing.species_in_question(self) -> List<Int> {
  claim every id: Int {
    result.has(id) == (@possible().has(id) or any lead in @cautions { lead.species == id })
  }

  @possible() + @cautioned()
}

// A specimen that was rightly labeled, and is truly described, is never sent down the wrong path.
// Each name that it has had since is lit, and no other species is given as the answer.
pub proof fn true_path_is_lit(
  history: History,
  binomial: Str,
  dated: Int?,
  evidence: [Feature],
  allows_older_books: Bool,
  specimen: Specimen,
) {
  spec concepts = history.concepts

  require specimen.is_rightly_named(history, binomial, dated)
  require specimen.meaning <= specimen.species
  require if dated is some(year) { was_in_use(concepts[specimen.meaning], year) }
  require fits(concepts[specimen.species], evidence)

  spec traced = Tracing(history, binomial, dated, evidence, allows_older_books)
  claim traced.pins.has(specimen.meaning)
  claim traced.verdict == :settled(specimen.species)
    or (traced.verdict is :ambiguous(left) and left.has(specimen.species))
  claim every id in specimen.meaning..=specimen.species {
    if concepts[id].forms.has(specimen.form) { traced.lit.has(id) }
  }

  // The specimen's own form joins each of those names to the pin, and to today's species.
  Specimen { form, meaning, species } = specimen
  prove every id in meaning..=species {
    if concepts[id].forms.has(form) {
      history.leads_to(meaning, id) and history.leads_to(id, species)
    }
  } by {
    follows_form(history, meaning, id, form)
    follows_form(history, id, species, form)
  }
}

// People go on using the books that they own. Whichever one a specimen was rightly named from, the
// curator is shown its true species, so long as she describes it truly.
pub proof fn true_species_is_never_hidden(
  history: History,
  binomial: Str,
  dated: Int?,
  evidence: [Feature],
  allows_older_books: Bool,
  specimen: Specimen,
) {
  require specimen.is_rightly_named(history, binomial, dated)
  require fits(history.concepts[specimen.species], evidence)

  spec traced = Tracing(history, binomial, dated, evidence, allows_older_books)
  claim traced.possible().has(specimen.species)
    or any lead in traced.cautions { lead.species == specimen.species }

  Specimen { form, meaning, species } = specimen
  true_species_is_a_candidate(history, [meaning], meaning, species, form)
}

// Allowing for older books loses no candidate, and adds exactly the older-book species.
pub proof fn older_books_add_just_their_species(
  history: History,
  binomial: Str,
  dated: Int?,
  evidence: [Feature],
) {
  spec by_default = Tracing(history, binomial, dated, evidence)
  spec allowing = Tracing(history, binomial, dated, evidence, allows_older_books: true)

  claim every id: Int {
    allowing.candidates.has(id)
      == (by_default.candidates.has(id)
        or candidates_of(history, older_meanings(history, binomial, dated)).has(id))
  }

  older = older_meanings(history, binomial, dated)
  candidates_of_both(history, by_default.pins, older, allowing.pins)
}

// With no evidence, or evidence that fits no candidate, every ribbon within reach is lit.
pub proof fn only_evidence_dims_a_ribbon(
  history: History,
  binomial: Str,
  dated: Int?,
  evidence: [Feature],
  allows_older_books: Bool,
  id: Int,
) {
  spec traced = Tracing(history, binomial, dated, evidence, allows_older_books)

  require evidence.is_empty() or traced.verdict is :contradicted
  require traced.reached.has(id)

  claim traced.lit.has(id)

  leads_to_a_candidate(history, traced.pins, id)
  prove every end in traced.candidates { traced.possible().has(end) }
}
