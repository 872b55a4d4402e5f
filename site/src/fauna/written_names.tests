// Reads the real catalog's names from labels, with and without their authors.
import ../rules/label { Label }
import ../rules/written_names { read_name }
import ./fauna { binomials, concept_of, fauna, trace_label }
import ./findings { pins_in_words }
import ./real_labels { could_be, trace_published }

test "every published name is read as itself, with or without its author" {
  set_time_limit(2m)
  for concept in fauna.history.concepts {
    name = concept.name.binomial()
    expect read_name(name, binomials) == name
    expect read_name("{name.upper_ascii()} {concept.name.citation()}", binomials) == name
  }
}

test "a name with a question mark isn't traced as if it were sure" {
  name = each("Aurelissa picta?", "?Aurelissa picta", "Aurelissa (?) picta")
  expect trace_label(Label { name, date: "1925" })?.binomial is none
}

test "a label that cites Marchetti's obscura isn't settled as Thorne's, whatever its date" {
  expect could_be("Noctivella obscura Marchetti, 1930", each("1929", "1960"))
    == ["Noctivella obscura", "Filivora marchettii", "Filivora lucerna"]
}

// The proof takes `cites` on trust, so this begins with the text.
test "every name that's cited in full is pinned in its own author's sense, in any era" {
  set_time_limit(2m)
  date = each("1900", "1925", "1941", "1960", "2027")
  for name in Set.of(fauna.history.concepts.map(concept => concept.name)) {
    written = Label { name: "{name.binomial()} {name.citation()}", date }
    traced = trace_published(written)
    expect traced.pins.map(id => concept_of(id).name).has(name)
  }
}

expect could_be("Noctivella obscura Thorne, 1906", "1960") == ["Noctivella obscura"]
expect could_be("Aurelissa picta {each("Thorne", "Marchetti")}", "1925") == ["Chrysalba picta"]

test "the page says why an author made it set a clear year aside" {
  written = Label { name: "Noctivella obscura Marchetti", date: "1960" }
  expect pins_in_words(trace_published(written), written.date)
    == "The name wasn’t in use in that author’s sense in 1960, "
      + "so every meaning that *Noctivella obscura* has had is followed."
}
