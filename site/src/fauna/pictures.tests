import ./fauna { form_named, holder_in, name_bearer }
import ./plain_tally { plain_forms }
import ./real_labels { all_clues, every_dating, real_specimens, trace_published }

test "the catalog draws a species in the form that it was named for, unless another fits better" {
  for id, concept in fauna.history.concepts {
    expect closest_traits(id, []) == name_bearer(id).traits
    for form in concept.forms {
      traits = fauna.forms[form].traits
      expect closest_traits(id, features_of(traits)) == traits
    }
  }
}

test "twins have no other looks, though they're two forms" {
  twins = holder_in(form_named("gemina") else panic("no such beetle"), 2000) else panic("unknown")
  expect concept_of(twins).forms.size == 2
  expect not has_other_looks(twins, name_bearer(twins).traits)
}

test "a settled specimen is pictured in a form that it could be, with every trait that was given" {
  set_time_limit(2m)
  for (form, written) in real_specimens(each(every_dating), each(0, 1, 2, all_clues)) {
    traced = trace_published(written)
    :settled(id) = traced.verdict else continue

    // Its true species may be one that the caution names, which has no picture.
    if not concept_of(id).forms.has(form) { continue }
    looks = plain_forms(written.name, written.date.to_int(), written.evidence)
      .filter(other => concept_of(id).forms.has(other))
      .map(other => fauna.forms[other].traits)
    pictured = pictured_traits(traced, id)
    expect looks.has(pictured)
    expect written.evidence.all(clue => clue is :region(_) or features_of(pictured).has(clue))
  }
}
