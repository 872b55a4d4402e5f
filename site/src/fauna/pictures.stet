// Picks the form that a species is drawn in, and gives its traits.
import ../rules/features { Feature, features_of }
import ../rules/forms { possible_forms }
import ../rules/tracing { Tracing }
import ../rules/traits { Traits }
import ./fauna { concept_of, fauna }

// Picks the form that a candidate is drawn in. The specimen is checked against the one that it's
// settled as, so that has to be a form that it could be.
pub fn pictured_traits(traced: Tracing, id: Int) -> Traits {
  if traced.verdict != :settled(id) { return closest_traits(id, traced.evidence) }
  own = concept_of(id).forms
  left = possible_forms(fauna.history, traced).filter(form => own.has(form))

  // The forms that are left may all be a cautioned species', and then any of its own will do.
  closest_traits_among(if left.is_empty() { own } else { left }, id, traced.evidence)
}

// Returns the traits to draw a species with. They are those of its form that has the most of the
// wanted features, so that a search for red beetles shows red ones. The name's own form wins a tie.
pub fn closest_traits(id: Int, wanted: [Feature]) -> Traits {
  closest_traits_among(concept_of(id).forms, id, wanted)
}

fn closest_traits_among(forms: [Int], id: Int, wanted: [Feature]) -> Traits {
  best = forms.max_by(
    form => (likeness(fauna.forms[form].traits, wanted), form == fauna.name_bearers[id])
  ) else panic("there's no form to draw")
  fauna.forms[best].traits
}

fn likeness(traits: Traits, wanted: [Feature]) -> Int {
  features_of(traits).count(feature => wanted.has(feature))
}

// Whether a species has a form that doesn't look like this one.
pub fn has_other_looks(id: Int, traits: Traits) -> Bool {
  concept_of(id).forms.any(form => fauna.forms[form].traits != traits)
}
