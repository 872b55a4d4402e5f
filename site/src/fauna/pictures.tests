import ./fauna { form_named, holder_in, name_bearer }

test "the catalog draws a species in the form that it was named for, unless another fits better" {
  for id, concept in fauna.history.concepts {
    expect closest_traits(id, []) == name_bearer(id).traits
    for form in concept.forms {
      traits = fauna.forms[form].traits
      expect closest_traits(id, features_of(traits)) == traits
    }
  }
}

test "twins have no other looks, though they're two forms" {
  twins = holder_in(form_named("gemina") else panic("no such beetle"), 2000) else panic("unknown")
  expect concept_of(twins).forms.size == 2
  expect not has_other_looks(twins, name_bearer(twins).traits)
}
