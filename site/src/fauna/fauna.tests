import ../rules/facets { listing }
import ../rules/features { Feature }
import ../rules/trace { candidates_of, meanings }
import ./literature { Work, present_year }

fn candidates(binomial: Str, dated: Int?) -> Text {
  candidates_of(fauna.history, meanings(fauna.history, binomial, dated)).map(binomial_of).join(", ")
}

test "the jewel beetle's name means less after 1922" {
  expect candidates("Aurelissa picta", 1908)
    == "Chrysalba picta, Aurelissa montana, Aurelissa insularis, Aurelissa fumosa"
  expect candidates("Aurelissa picta", 1923) == "Chrysalba picta"
}

test "a name that two authors used is ambiguous only while both used it" {
  expect candidates("Noctivella obscura", each(1929, 1958)) == "Noctivella obscura"
  expect candidates("Noctivella obscura", 1941)
    == "Noctivella obscura, Filivora marchettii, Filivora lucerna"
}

test "a name that came back has a new meaning" {
  expect candidates("Guttella argus", 1912) == "Guttella caeca, Ocellina argus, Ocellina pavonina"
  expect candidates("Guttella argus", 1960) == "Ocellina argus, Ocellina pavonina"
}

expect candidates("Aurelissa vidua", 1925) == "Taurella rex, Taurella regulus"
expect candidates("Limnaria ignea", 1936) == "Vesperina aurora, Vesperina ignea"
expect candidates("Nasuvia gemina", 1964) == "Cryptavia gemina, Cryptavia occulta"

expect 250 <= listing(fauna.history, present_year, []).size <= 400

test "each form has an epithet of its own, since that's its address" {
  expect Set.of(fauna.forms.map(form => form.epithet)).size == fauna.forms.size
}

test "no name is accepted twice at once, apart from the two called Noctivella obscura" {
  year = each(Work.all).year
  names = listing(fauna.history, year, []).map(binomial_of)
  expect names.size - Set.of(names).size == if 1930 <= year < 1957 { 1 } else { 0 }
}

test "no species is in a genus before it's founded, or while it's abolished" {
  year = each(Work.all).year
  genera = listing(fauna.history, year, []).map(id => concept_of(id).name.genus)
  expect genera.has(:ocellina) == (1926 <= year < 1953 or year >= 2004)
  expect genera.has(:limnaria) == (year < 1953)
  expect genera.has(:chrysalba) == (year >= 1934)
  expect genera.has(:taurella) == (year >= 1961)
  expect genera.has(:filivora) == (year >= 1972)
  expect genera.has(:serravia) == (year >= 1989)
  expect genera.has(:cryptavia) == (year >= 2016)
}

test "once a form is known, it's in some species ever after" {
  for concept in fauna.history.concepts {
    until = concept.until else continue
    expect concept.forms.all(form => holder_in(form, until) is not none)
  }
}

// A label's candidates are the concepts that never ended, and the catalog goes by the year.
test "no revision is later than today" {
  expect listing(fauna.history, present_year, [])
    == fauna.history.ids().filter(id => concept_of(id).until is none)
}

// A feature too few would rule out a true specimen, and one too many would be counted.
test "each species has just the regions and traits of its forms, and its own genus and author" {
  for concept in fauna.history.concepts {
    var wanted: List<Feature> = [:genus(concept.name.genus), :author(concept.name.author)]
    for index in concept.forms {
      form = fauna.forms[index]
      traits = form.traits
      wanted += form.regions.map(region => Feature.region(region))
      wanted += [:shape(traits.shape), :color(traits.color), :markings(traits.markings)]
      wanted += [:antennae(traits.antennae), :head(traits.head), :length(traits.length)]
    }

    expect Set.of(concept.features) == Set.of(wanted)
  }
}
