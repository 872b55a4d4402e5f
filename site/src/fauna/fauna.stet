// The catalog's contents. They're worked out when the page is built, and an unsound history stops
// the build.
import ../rules/features { Feature, features_of }
import ../rules/history { Concept, History, holder_among }
import ../rules/traits { Traits }
import ./chronicle { Chronicle, Population, Revision }
import ./invention { invent_species }
import ./literature { present_year }
import ./tangles { write_tangles }

pub data Fauna {
  history: History,
  populations: List<Population>,
  name_bearers: List<Int>,
  revisions: List<Revision>,
}

pub const fauna: Fauna = compile()

fn compile() -> Fauna {
  var book = Chronicle()
  write_tangles(edit book)
  invent_species(edit book)
  Fauna {
    history: History(book.concepts),
    populations: book.populations,
    name_bearers: book.name_bearers,
    revisions: book.revisions,
  }
}

pub fn concept_of(id: Int) -> read Concept { fauna.history.concepts[id] }

pub fn binomial_of(id: Int) -> Text { concept_of(id).name.binomial() }

// Returns the population that a concept's name was coined for.
pub fn name_bearer(id: Int) -> read Population { fauna.populations[fauna.name_bearers[id]] }

pub fn holder_in(population: Int, year: Int) -> Int? {
  holder_among(fauna.history.concepts, population, year)
}

// A population that no survey happened to find has no page.
pub fn population_named(epithet: Str) -> Int? {
  population = try fauna.populations.find_where(other => other.epithet == epithet)
  if holder_in(population, present_year) is none { none } else { population }
}

// Returns every species that a population has belonged to, the earliest first.
pub fn holders_of(population: Int) -> List<Int> {
  fauna.history.ids().filter(id => concept_of(id).populations.has(population))
}

// Every name that was ever used, in alphabetical order.
pub const binomials: List<Text> = Set.of(fauna.history.ids().map(binomial_of)).keys().sorted()

// A variable species is drawn in the form that has the most of the wanted features, so that a
// search for red beetles shows red ones. The name's own population wins a tie.
pub fn closest_form(id: Int, wanted: [Feature]) -> Traits {
  closest_form_among(concept_of(id).populations, id, wanted)
}

pub fn closest_form_among(populations: [Int], id: Int, wanted: [Feature]) -> Traits {
  best = populations.max_by(
    population => (
      likeness(fauna.populations[population].traits, wanted),
      population == fauna.name_bearers[id],
    )
  ) else panic("there's no form to draw")
  fauna.populations[best].traits
}

// Whether a species has a form that doesn't look like this one.
pub fn has_other_looks(id: Int, traits: Traits) -> Bool {
  concept_of(id).populations.any(population => fauna.populations[population].traits != traits)
}

fn likeness(traits: Traits, wanted: [Feature]) -> Int {
  features_of(traits).count(feature => wanted.has(feature))
}
