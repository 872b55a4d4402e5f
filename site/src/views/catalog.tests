// Uses the catalog at random, beside a plain model that calls none of the proved functions.
import random
import test_tabs { css, open_tab }
import ../address { Year }
import ../rules/features { Facet, Feature }
import ../rules/history { Concept }

with test_tabs

// Two choices in a facet widen the list, and these few overlap enough to leave some species.
table Choice | feature: Feature {
  aurelissa  | :genus(:aurelissa)
  chrysalba  | :genus(:chrysalba)
  wood       | :region(:wood)
  coast      | :region(:coast)
  green      | :color(:green)
  blue       | :color(:blue)
  voss       | :author(:voss)
}

type Step = tick(Choice) | slide(Year)

fn plain_listing(year: Int, filters: [Feature]) -> List<Concept> {
  var species = fauna.history.concepts.filter(one => one.from <= year < (one.until else 9999))
  for facet in Facet.all {
    wanted = filters.filter(filter => filter.facet() == facet)
    species.retain(one => wanted.is_empty() or wanted.any(feature => one.features.has(feature)))
  }

  species
}

fn plain_counts(year: Int, filters: [Feature]) -> List<Text> {
  Facet.all.flat_map(facet => {
    species = plain_listing(year, filters.filter(filter => filter.facet() != facet))
    facet.features().map(feature => "{species.count(one => one.features.has(feature))}")
  })
}

fn expect_plain_catalog(steps: [Step]) {
  tab = open_tab("/?only=aurelissa")
  var year = 2027
  var filters: List<Feature> = [:genus(:aurelissa)]
  for step in steps {
    match step {
      :tick(choice) => {
        tab.click(choice.feature.label())
        if filters.find(choice.feature) is some(at) {
          _ = filters.remove(at)
        } else {
          filters.push(choice.feature)
        }
      }
      :slide(to) => {
        tab.type("Year", "{to}")
        year = to
      }
    }

    species = plain_listing(year, filters)
    expect tab.texts(css(".specimen i")) == species.map(one => one.name.binomial()).sorted()
    expect tab.texts(css(".totals"))[0].starts_with("{species.size} species")
    expect tab.texts(css(".count")) == plain_counts(year, filters)
    expect tab.texts(css(".chosen")) == filters.map(filter => filter.label())
  }
}

test "the list and its counts follow several filters through a merger and a split" {
  set_time_limit(2m)
  expect_plain_catalog([
    :tick(:green), :tick(:blue), :tick(:wood), :slide(1947), :slide(1948), :tick(:chrysalba),
    :tick(:green), :slide(1901), :slide(2027),
  ])
}

// The seeds are fixed, since the 200 runs that a parameter would get take minutes.
test "the list and its counts follow random filters and years" {
  set_time_limit(3m)
  var dice = random.new(each(1, 2, 3, 4))
  var steps = List<Step>()
  for _ in 0..6 {
    steps.push(:tick(Choice.all[dice.below(Choice.all.size)]))
    steps.push(:slide(1901 + dice.below(127)))
  }

  expect_plain_catalog(steps)
}
