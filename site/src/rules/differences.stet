// Finds what tells a label's candidates apart.
import ./features { Facet, Feature }
import ./history { Concept, History }
import ./trace { has_no_repeats }
import ./verdict { judge }

pub fn states_of(concept: Concept, facet: Facet) -> List<Feature> {
  claim every state: Feature {
    result.has(state) == (concept.features.has(state) and state.facet() == facet)
  }

  concept.features.filter(feature => feature.facet() == facet)
}

// Whether some observation of this facet would keep one candidate and rule out another.
pub fn tells_apart(facet: Facet, rivals: [Concept]) -> Bool {
  claim result == any one in rivals {
    any other in rivals {
      any clue in one.features { clue.facet() == facet and not other.features.has(clue) }
    }
  }

  rivals.any(
    one => states_of(one, facet).any(state => rivals.any(other => not other.features.has(state)))
  )
}

// A sole candidate has no differences, so all of its traits are shown, to check the specimen by.
pub fn is_compared(facet: Facet, rivals: [Concept]) -> Bool {
  rivals.size == 1 or tells_apart(facet, rivals)
}

// Whether this one observation would settle the label.
pub fn is_decisive(clue: Feature, rivals: [Concept]) -> Bool {
  claim result
    == (rivals.size > 1 and any only in 0..rivals.size {
      every at, rival in rivals { rival.features.has(clue) == (at == only) }
    })

  // So a decisive clue's facet is one that the page compares and asks about.
  claim if result { tells_apart(clue.facet(), rivals) }

  rivals.size > 1 and rivals.count(rival => rival.features.has(clue)) == 1
}

// A candidate's trait or region is highlighted exactly when the label is ambiguous without it, and
// it alone would settle the label as that candidate.
pub proof fn highlight_settles_the_label(
  history: History,
  candidates: [Int],
  id: Int,
  clue: Feature,
) {
  require has_no_repeats(candidates)
    and every other in candidates { 0 <= other < history.concepts.size }
  require candidates.has(id) and history.concepts[id].features.has(clue)
  claim is_decisive(clue, history.concepts_of(candidates))
    == (judge(history, candidates, []) is :ambiguous(_)
      and judge(history, candidates, [clue]) == :settled(id))

  rivals = history.concepts_of(candidates)
  only = candidates.find(id) else return
  prove every at, other in candidates { (other == id) == (at == only) }

  prove if judge(history, candidates, [clue]) == :settled(id) {
    every at, rival in rivals { rival.features.has(clue) == (at == only) }
  }
}

// If the candidates are called alike in a facet, no observation of it rules any of them out.
pub proof fn likeness_rules_nothing_out(history: History, candidates: [Int], clue: Feature) {
  require every id in candidates { 0 <= id < history.concepts.size }
  require not tells_apart(clue.facet(), history.concepts_of(candidates))
  claim every id in candidates {
    judge(history, candidates, [clue]).still_possible(candidates).has(id)
  }
}
