// Lists and counts the species that were accepted in a year.
import ./features { Feature }
import ./history { Concept, History, ends_before_successors, follows_form }

// Filters of one facet widen the search, and those of different facets narrow it.
fn matches(concept: Concept, filters: [Feature]) -> Bool {
  claim result == every filter in filters {
    any feature in concept.features { filters.has(feature) and feature.facet() == filter.facet() }
  }

  filters.all(
    filter => filters.any(other => other.facet() == filter.facet() and concept.features.has(other))
  )
}

pub fn listing(history: History, year: Int, filters: [Feature]) -> List<Int> {
  claim every id: Int {
    result.has(id)
      == (0 <= id < history.concepts.size
        and history.concepts[id].is_accepted_in(year)
        and matches(history.concepts[id], filters))
  }

  claim every later in 0..result.size {
    every earlier in 0..later { result[earlier] < result[later] }
  }

  history.ids().filter(
    id => history.concepts[id].is_accepted_in(year) and matches(history.concepts[id], filters)
  )
}

// Counts the species that have a feature, among those that the other facets' filters leave.
pub fn count(history: History, year: Int, filters: [Feature], feature: Feature) -> Int {
  spec others = filters.filter(filter => filter.facet() != feature.facet())
  claim result
    == listing(history, year, others).count(id => history.concepts[id].features.has(feature))

  other_filters = filters.filter(filter => filter.facet() != feature.facet())
  history.ids().count(id => {
    concept = history.concepts[id]
    concept.is_accepted_in(year)
      and matches(concept, other_filters)
      and concept.features.has(feature)
  })
}

// A count is no empty promise. A facet's first choice lists just as many species as it said.
pub proof fn count_foretells_the_listing(
  history: History,
  year: Int,
  filters: [Feature],
  feature: Feature,
) {
  require every filter in filters { filter.facet() != feature.facet() }
  claim if toggled(filters, feature) returns chosen {
    listing(history, year, chosen).size == count(history, year, filters, feature)
  }

  prove filters.filter(filter => filter.facet() != feature.facet()) == filters
  prove if toggled(filters, feature) returns chosen {
    every concept in history.concepts {
      matches(concept, chosen) == (matches(concept, filters) and concept.features.has(feature))
    }
  }
}

// No listed species is an older name for another, and no two of them hold the same beetles.
pub proof fn synonyms_are_listed_once(
  history: History,
  year: Int,
  filters: [Feature],
  one: Int,
  other: Int,
  form: Int,
) {
  require listing(history, year, filters).has(one) and listing(history, year, filters).has(other)
  require one < other
  claim not history.leads_to(one, other)
  claim not (history.concepts[one].forms.has(form) and history.concepts[other].forms.has(form))

  if history.concepts[one].forms.has(form) and history.concepts[other].forms.has(form) {
    follows_form(history, one, other, form)
  }

  if history.leads_to(one, other) { ends_before_successors(history, one, other) }
}

pub fn toggled(features: [Feature], feature: Feature) -> List<Feature> {
  claim every other: Feature {
    result.has(other) == (features.has(other) != (other == feature))
  }

  claim if features.all_distinct(other => other) { result.all_distinct(other => other) }

  if features.has(feature) {
    features.filter(other => other != feature)
  } else {
    features + [feature]
  }
}
