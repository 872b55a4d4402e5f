// Finds what tells a label's candidates apart.
import ./features { Facet, Feature }
import ./history { Concept }

pub fn states_of(concept: Concept, facet: Facet) -> List<Feature> {
  concept.features.filter(feature => feature.facet() == facet)
}

// Whether some observation of this facet would keep one candidate and rule out another.
pub fn tells_apart(facet: Facet, rivals: [Concept]) -> Bool {
  rivals.any(
    one => states_of(one, facet).any(state => rivals.any(other => not other.features.has(state)))
  )
}

// Whether this one observation would settle the label.
pub fn is_decisive(clue: Feature, rivals: [Concept]) -> Bool {
  rivals.size > 1 and rivals.count(rival => rival.features.has(clue)) == 1
}
