import random
import test_tabs { BrowserTab, css, open_tab }
import ../address { Year }
import ../drawing/anatomy { build_of }
import ../fauna/fauna { holder_in }
import ../rules/features { Facet, Feature, all_features, features_of }
import ../rules/history { Concept }

with test_tabs

fn is_listed(tab: BrowserTab, binomial: Text) -> Bool {
  tab.texts(css(".specimen i")).has(binomial)
}

test "the catalog opens on today's species, each with its picture" {
  tab = open_tab("/")
  expect tab.count(css(".specimen .beetle")) == 288
  expect is_listed(tab, "Chrysalba picta") and not is_listed(tab, "Aurelissa vidua")
}

test "the slider shows the names of its year" {
  set_time_limit(2m)
  tab = open_tab("/")
  tab.type("Year", "1933")
  expect is_listed(tab, "Aurelissa picta") and is_listed(tab, "Aurelissa vidua")
  expect not is_listed(tab, "Chrysalba picta")
  tab.type("Year", "1934")
  expect is_listed(tab, "Chrysalba picta") and not is_listed(tab, "Aurelissa picta")
  tab.reload()
  expect tab.value("Year") == "1934"
}

test "each plate counts its own species, and marks only the latest monograph's changes" {
  tab = open_tab("/?year=1950&only=aurelissa.cornavia")
  totals = [css(".genus-aurelissa .specimen"), css(".genus-cornavia .specimen")].map(
    cards => "{tab.count(cards)} species"
  )
  expect tab.texts(css(".plate h3 small")) == totals
  expect Set.of(tab.texts(css(".origin"))).keys() == ["Merged 1948"]
}

// This counts from the forms, and not from the features that each concept lists.
fn count_by_form(year: Int, feature: Feature) -> Int {
  var species = Set<Int>()
  for index, form in fauna.forms {
    holder = holder_in(index, year) else continue
    name = fauna.history.concepts[holder].name
    has_feature = match feature {
      :genus(genus) => name.genus == genus
      :author(author) => name.author == author
      :region(region) => form.regions.has(region)
      else => features_of(form.traits).has(feature)
    }

    if has_feature { species.add(holder) }
  }

  species.size
}

test "every facet's count matches the species accepted in the year" {
  set_time_limit(2m)
  tab = open_tab("/")
  for year in [1901, 1947, 1948, 2027] {
    tab.type("Year", "{year}")
    expect tab.texts(css(".count")) == all_features.map(feature => "{count_by_form(year, feature)}")
  }
}

test "a count says how many species choosing it will show" {
  tab = open_tab("/?year=1950&only=great-wood")
  promised = tab.texts(css("#count-green"))
  tab.click("Green")
  expect promised == ["{tab.count(css(".specimen"))}"]

  // In 1950 the blue insularis includes the green beetles that used to be montana.
  expect is_listed(tab, "Aurelissa insularis") and not is_listed(tab, "Aurelissa montana")
}

test "moving the slider keeps the filters, even through years when nothing fits them" {
  set_time_limit(2m)
  tab = open_tab("/")
  for filter in ["Ocellina", "Marchetti", "Eye-spotted", "Blue", "Amber Coast"] {
    tab.click(filter)
  }

  expect tab.texts(css(".specimen i")) == ["Ocellina pavonina"]
  tab.type("Year", "1960")
  expect tab.texts(css(".totals")) == ["0 species in 0 genera, as accepted in 1960"]
  expect tab.is_checked("Ocellina") and tab.has_text(css(".notice"), "Try another year")
  tab.type("Year", "1940")
  expect tab.texts(css(".totals")) == ["1 species in 1 genus, as accepted in 1940"]
  tab.click("Remove Blue")
  expect not tab.is_checked("Blue") and tab.is_checked("Marchetti")
  tab.click("Clear filters")
  expect tab.count(css(".specimen")) == 259
}

test "a variable species is drawn in the form that the filters ask for" {
  tab = open_tab("/?year=1950&only=red")
  expect is_listed(tab, "Cornavia rex")
  expect tab.count(css(".specimen .shell-red")) == tab.count(css(".specimen"))
}

test "the catalog still pictures a variable species in the form that it was named for" {
  tab = open_tab("/?only=aurelissa")
  card = ".specimen:has(a[href^='/?page=devia&'])"
  expect tab.count(css("{card} .shell-violet")) == 1
  expect tab.attribute(css("{card} .beetle > :first-child .markings"), "d")
    == build_of(:oval).markings(:spots)
  tab.visit("/?page=devia&name=Aurelissa+spinilabris&date=1940")
  expect tab.texts(css(".profile .state"))[..2] == ["Violet", "Spotted"]
}

// Two choices in a facet widen the list, and these few overlap enough to leave some species.
table Choice | feature: Feature {
  aurelissa  | :genus(:aurelissa)
  chrysalba  | :genus(:chrysalba)
  wood       | :region(:wood)
  coast      | :region(:coast)
  green      | :color(:green)
  blue       | :color(:blue)
  voss       | :author(:voss)
}

type Step = tick(Choice) | slide(Year)

// This and the counts below are a plain model, which calls none of the proved functions.
fn plain_listing(year: Int, filters: [Feature]) -> List<Concept> {
  var species = fauna.history.concepts.filter(one => one.from <= year < (one.until else 9999))
  for facet in Facet.all {
    wanted = filters.filter(filter => filter.facet() == facet)
    species.retain(one => wanted.is_empty() or wanted.any(feature => one.features.has(feature)))
  }

  species
}

fn plain_counts(year: Int, filters: [Feature]) -> List<Text> {
  Facet.all.flat_map(facet => {
    species = plain_listing(year, filters.filter(filter => filter.facet() != facet))
    facet.features().map(feature => "{species.count(one => one.features.has(feature))}")
  })
}

fn expect_plain_catalog(steps: [Step]) {
  tab = open_tab("/?only=aurelissa")
  var year = 2027
  var filters: List<Feature> = [:genus(:aurelissa)]
  for step in steps {
    match step {
      :tick(choice) => {
        tab.click(choice.feature.label())
        if filters.find(choice.feature) is some(at) {
          _ = filters.remove(at)
        } else {
          filters.push(choice.feature)
        }
      }
      :slide(to) => {
        tab.type("Year", "{to}")
        year = to
      }
    }

    species = plain_listing(year, filters)
    expect tab.texts(css(".specimen i")) == species.map(one => one.name.binomial()).sorted()
    expect tab.texts(css(".totals"))[0].starts_with("{species.size} species")
    expect tab.texts(css(".count")) == plain_counts(year, filters)
    expect tab.texts(css(".chosen")) == filters.map(filter => filter.label())
  }
}

test "the list and its counts follow several filters through a merger and a split" {
  set_time_limit(2m)
  expect_plain_catalog([
    :tick(:green), :tick(:blue), :tick(:wood), :slide(1947), :slide(1948), :tick(:chrysalba),
    :tick(:green), :slide(1901), :slide(2027),
  ])
}

// The seeds are fixed, since the 200 runs that a parameter would get take minutes.
test "the list and its counts follow random filters and years" {
  set_time_limit(3m)
  var dice = random.new(each(1, 2, 3, 4))
  var steps = List<Step>()
  for _ in 0..6 {
    steps.push(:tick(Choice.all[dice.below(Choice.all.size)]))
    steps.push(:slide(1901 + dice.below(127)))
  }

  expect_plain_catalog(steps)
}
