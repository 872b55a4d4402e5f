// Picks the questions that the tracer asks about a specimen.
import ./differences { bears_on_caution, is_compared }
import ./features { Facet, Feature }
import ./filing { idle_clues_rule_out_nothing, possible_forms, splits, tells_forms_apart }
import ./history { History }
import ./tracing { Tracing }

pub fn is_asked(history: History, traced: Tracing, facet: Facet) -> Bool {
  // An answered question stays, so that the answer can be changed.
  claim every clue in traced.evidence {
    if clue.facet() == facet { result }
  }

  claim if traced.verdict is :settled(species) and splits(history, traced, species, facet) {
    result
  }

  traced.evidence.any(clue => clue.facet() == facet)
    or is_compared(facet, history.concepts_of(traced.candidates))
    or bears_on_caution(history, traced, facet)
    or (traced.verdict is :settled(_) and tells_forms_apart(history, traced, facet))
}

// Whatever would narrow a Ready label's entry can be given. Answers to questions that aren't asked,
// alone or together, would leave every form that the entry is made from.
pub proof fn unasked_evidence_narrows_nothing(
  history: History,
  binomial: Str,
  dated: Int?,
  allows_older_books: Bool,
  evidence: [Feature],
  fuller: [Feature],
) {
  spec traced = Tracing(history, binomial, dated, evidence, allows_older_books)
  spec retraced = Tracing(history, binomial, dated, fuller, allows_older_books)

  require traced.verdict is :settled(_) and traced.cautions.is_empty()
  require retraced.verdict is :settled(_) and retraced.cautions.is_empty()
  require every clue in evidence { fuller.has(clue) }
  require every clue in fuller {
    evidence.has(clue)
      or (is_asked(history, traced, clue.facet()) returns _
        and not is_asked(history, traced, clue.facet()))
  }

  claim if possible_forms(history, traced) returns before
      and possible_forms(history, retraced) returns after {
    every form in before { after.has(form) }
  }

  :settled(species) = traced.verdict else return
  prove retraced.pins == traced.pins and retraced.candidates == traced.candidates
  prove retraced.verdict == :settled(species)
  prove every clue in fuller {
    evidence.has(clue) or not splits(history, traced, species, clue.facet())
  }

  idle_clues_rule_out_nothing(history, traced, retraced, species)
}
