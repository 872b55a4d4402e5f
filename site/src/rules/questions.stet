// Picks the questions about a specimen: those that the tracer asks, and those that are still open.
import ./differences { is_compared, tells_apart }
import ./features { Facet, Feature }
import ./forms { agrees_with, is_agreed, possible_forms }
import ./history { Concept, History }
import ./tracing { Tracing }

pub fn is_asked(history: History, traced: Tracing, facet: Facet) -> Bool {
  // An answered question stays, so that the answer can be changed.
  claim every clue in traced.evidence {
    if clue.facet() == facet { result }
  }

  claim if traced.verdict is :settled(species)
      and forms_differ_in(history, traced, species, facet) {
    result
  }

  traced.evidence.any(clue => clue.facet() == facet)
    or is_compared(facet, history.concepts_of(traced.candidates))
    or bears_on_caution(history, traced, facet)
    or (traced.verdict is :settled(_) and tells_forms_apart(history, traced, facet))
}

// Whether some observation of this facet would tell a cautioned species from a remaining candidate.
pub fn bears_on_caution(history: History, traced: Tracing, facet: Facet) -> Bool {
  spec concepts = history.concepts
  require every lead in traced.cautions { 0 <= lead.species < history.concepts.size }
  require every id in traced.possible() { 0 <= id < history.concepts.size }

  claim result == any lead in traced.cautions {
    any id in traced.possible() {
      any clue: Feature {
        clue.facet() == facet
          and concepts[lead.species].features.has(clue) != concepts[id].features.has(clue)
      }
    }
  }

  remaining = traced.possible()
  traced.cautions.any(lead => remaining.any(id => tells_apart(facet, history.concepts_of([
    lead.species,
    id,
  ]))))
}

// Whether some observation of this facet would keep one of a specimen's forms, and rule out
// another. If none agrees with the label and its evidence, more evidence can't make one agree.
fn tells_forms_apart(history: History, traced: Tracing, facet: Facet) -> Bool {
  claim if traced.verdict is :settled(species)
      and forms_differ_in(history, traced, species, facet) {
    result
  }

  agreeing = possible_forms(history, traced).filter(form => agrees_with(history, traced, form))
  facet.features().any(
    clue => agreeing.any(one => always_had(history, one, clue))
      and agreeing.any(other => not always_had(history, other, clue))
  )
}

// Of two of a species' forms that agree with the label, some clue is true of just one.
spec fn forms_differ_in(history: History, traced: Tracing, species: Int, facet: Facet) -> Bool {
  0 <= species < history.concepts.size and any one in history.concepts[species].forms {
    any other in history.concepts[species].forms {
      is_agreed(history, traced, one) and is_agreed(history, traced, other) and any clue: Feature {
        clue.facet() == facet
          and always_had(history, one, clue)
          and not always_had(history, other, clue)
      }
    }
  }
}

fn always_had(history: History, form: Int, clue: Feature) -> Bool {
  history.concepts.all(concept => not concept.forms.has(form) or concept.features.has(clue))
}

// Returns the facets that are still to be observed on the specimen, and that tell the rivals apart.
pub fn open_questions(rivals: [Concept], evidence: [Feature]) -> List<Facet> {
  claim every facet: Facet {
    result.has(facet)
      == (facet is not :genus | :author
        and (every clue in evidence { clue.facet() != facet })
        and tells_apart(facet, rivals))
  }

  Facet.all.filter(
    facet => facet.is_observable()
      and evidence.all(clue => clue.facet() != facet)
      and tells_apart(facet, rivals)
  )
}

// Whether anything that's still to be observed on the specimen tells the rivals apart.
pub fn can_be_narrowed(rivals: [Concept], evidence: [Feature]) -> Bool {
  claim result == any facet: Facet {
    facet is not :genus | :author
      and (every clue in evidence { clue.facet() != facet })
      and tells_apart(facet, rivals)
  }

  not open_questions(rivals, evidence).is_empty()
}

// Whatever would narrow a Ready label's entry can be given. Answers to questions that aren't asked,
// alone or together, would leave every form that the entry is made from.
pub proof fn unasked_evidence_narrows_nothing(
  history: History,
  binomial: Str,
  dated: Int?,
  allows_older_books: Bool,
  evidence: [Feature],
  fuller: [Feature],
) {
  spec traced = Tracing(history, binomial, dated, evidence, allows_older_books)
  spec retraced = Tracing(history, binomial, dated, fuller, allows_older_books)

  require traced.is_ready() and retraced.is_ready()
  require every clue in evidence { fuller.has(clue) }
  require every clue in fuller {
    evidence.has(clue)
      or (is_asked(history, traced, clue.facet()) returns _
        and not is_asked(history, traced, clue.facet()))
  }

  claim if possible_forms(history, traced) returns before
      and possible_forms(history, retraced) returns after {
    every form in before { after.has(form) }
  }

  :settled(species) = traced.verdict else return
  prove retraced.pins == traced.pins and retraced.candidates == traced.candidates
  prove retraced.verdict == :settled(species)
  prove every clue in fuller {
    evidence.has(clue) or not forms_differ_in(history, traced, species, clue.facet())
  }

  idle_clues_rule_out_nothing(history, traced, retraced, species)
}

// Clues in which the forms don't differ are true of all those that agreed or of none, and if none
// agrees, none is ruled out.
pub proof fn idle_clues_rule_out_nothing(
  history: History,
  traced: Tracing,
  retraced: Tracing,
  species: Int,
) {
  require 0 <= species < history.concepts.size
  require traced.is_ready() and retraced.is_ready()
  require traced.verdict == :settled(species) and retraced.verdict == :settled(species)
  require retraced.pins == traced.pins
    and retraced.binomial == traced.binomial
    and retraced.dated == traced.dated
  require every clue in traced.evidence { retraced.evidence.has(clue) }
  require every clue in retraced.evidence {
    traced.evidence.has(clue) or not forms_differ_in(history, traced, species, clue.facet())
  }

  claim if possible_forms(history, traced) returns before
      and possible_forms(history, retraced) returns after {
    every form in before { after.has(form) }
  }

  held = history.concepts[species].forms
  prove every one in held {
    if is_agreed(history, retraced, one) { is_agreed(history, traced, one) }
  }

  prove every one in held {
    every other in held {
      if is_agreed(history, retraced, one) and is_agreed(history, traced, other) {
        every clue in retraced.evidence { always_had(history, other, clue) }
      }
    }
  }

  prove every one in held {
    every other in held {
      if is_agreed(history, retraced, one) and is_agreed(history, traced, other) {
        is_agreed(history, retraced, other)
      }
    }
  }
}
