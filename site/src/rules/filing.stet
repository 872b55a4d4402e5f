// Works out what a specimen's beetle was called in some year. Today's species isn't enough to go
// by, since it may join populations that an older book kept apart.
import ./features { Facet, Feature }
import ./history { History, holder_among, holder_is_the_accepted_one }
import ./trace { has_no_repeats }
import ./tracing { Tracing, true_species_is_never_hidden }
import ./verdict { fits, mismatches }

// Returns the populations that a specimen could be from, of all its possible and cautioned species.
// The tally and the tracer both go by this.
pub fn possible_populations(history: History, traced: Tracing) -> List<Int> {
  claim if traced.verdict is :settled(species) and traced.cautions.is_empty() {
    held = history.concepts[species].populations
    every population: Int {
      result.has(population)
        == (held.has(population)
          and (is_agreed(history, traced, population)
            or every other in held { not is_agreed(history, traced, other) }))
    }
  }

  populations_left(history, traced, traced.species_in_question())
}

// Returns those of some species' populations that the label and its evidence don't rule out.
pub fn populations_left(history: History, traced: Tracing, species: [Int]) -> List<Int> {
  spec concepts = history.concepts
  require every id in species { 0 <= id < history.concepts.size }
  claim result.is_empty() == species.is_empty()
  claim every population: Int {
    result.has(population)
      == ((any id in species { concepts[id].populations.has(population) })
        and (is_agreed(history, traced, population) or every id in species {
          every other in concepts[id].populations { not is_agreed(history, traced, other) }
        }))
  }

  all = species.flat_map(id => history.concepts[id].populations)
  if all.size == 1 { return all }
  agreeing = all.filter(population => agrees_with(history, traced, population))
  if agreeing.is_empty() { all } else { agreeing }
}

// An older book counts even if it isn't allowed for. It raises no caution when it leads to the same
// species today, but it may have meant another of that species' populations.
fn agrees_with(history: History, traced: Tracing, population: Int) -> Bool {
  claim result == is_agreed(history, traced, population)

  var is_named = false
  for id, concept in history.concepts {
    if not concept.populations.has(population) { continue }
    if not mismatches(concept, traced.evidence).is_empty() { return false }
    was_out = traced.dated is some(year) and concept.from <= year
    if traced.pins.has(id) or (was_out and concept.name.binomial() == traced.binomial) {
      is_named = true
    }
  }

  is_named
}

spec fn is_agreed(history: History, traced: Tracing, population: Int) -> Bool {
  opaque

  could_be_meant(history, traced, population) and is_true_of(history, traced.evidence, population)
}

// The label pins a species that held the population, or a book that was out gave one that name.
spec fn could_be_meant(history: History, traced: Tracing, population: Int) -> Bool {
  any id, concept in history.concepts {
    concept.populations.has(population)
      and (traced.pins.has(id)
        or (concept.name.binomial() == traced.binomial
          and traced.dated is some(year)
          and concept.from <= year))
  }
}

// What's true of a population is true of each species that it has belonged to.
pub spec fn is_true_of(history: History, evidence: [Feature], population: Int) -> Bool {
  every concept in history.concepts {
    if concept.populations.has(population) { fits(concept, evidence) }
  }
}

// Whichever book a specimen was rightly named from, so long as it's truly described, its own
// population isn't ruled out.
pub proof fn true_population_is_possible(
  history: History,
  binomial: Str,
  dated: Int?,
  evidence: [Feature],
  allows_older_books: Bool,
  population: Int,
  meant: Int,
  true_species: Int,
) {
  spec concepts = history.concepts

  require 0 <= meant < concepts.size and 0 <= true_species < concepts.size
  require concepts[meant].name.binomial() == binomial
    and concepts[meant].populations.has(population)
  require if dated is some(year) { concepts[meant].from <= year }
  require concepts[true_species].until is none
    and concepts[true_species].populations.has(population)
  require is_true_of(history, evidence, population)

  spec traced = Tracing(history, binomial, dated, evidence, allows_older_books)
  claim if possible_populations(history, traced) returns possible { possible.has(population) }

  true_species_is_never_hidden(
    history, binomial, dated, evidence, allows_older_books, population, meant, true_species,
  )
  prove traced.species_in_question().has(true_species)
  prove is_agreed(history, traced, population)
}

// Whether some observation of this facet would keep one of a specimen's populations, and rule out
// another. If none agrees with the label and its evidence, more evidence can't make one agree.
pub fn tells_populations_apart(history: History, traced: Tracing, facet: Facet) -> Bool {
  claim if traced.verdict is :settled(species) and splits(history, traced, species, facet) {
    result
  }

  agreeing = possible_populations(history, traced)
    .filter(population => agrees_with(history, traced, population))
  facet.features().any(
    clue => agreeing.any(one => always_had(history, one, clue))
      and agreeing.any(other => not always_had(history, other, clue))
  )
}

// Of two of a species' populations that agree with the label, some clue is true of just one.
pub spec fn splits(history: History, traced: Tracing, species: Int, facet: Facet) -> Bool {
  0 <= species < history.concepts.size and any one in history.concepts[species].populations {
    any other in history.concepts[species].populations {
      is_agreed(history, traced, one) and is_agreed(history, traced, other) and any clue: Feature {
        clue.facet() == facet
          and always_had(history, one, clue)
          and not always_had(history, other, clue)
      }
    }
  }
}

// Clues that split no populations are true of all those that agreed or of none, and if none agrees,
// none is ruled out.
pub proof fn idle_clues_rule_out_nothing(
  history: History,
  traced: Tracing,
  retraced: Tracing,
  species: Int,
) {
  require 0 <= species < history.concepts.size
  require traced.verdict == :settled(species) and traced.cautions.is_empty()
  require retraced.verdict == :settled(species) and retraced.cautions.is_empty()
  require retraced.pins == traced.pins
    and retraced.binomial == traced.binomial
    and retraced.dated == traced.dated
  require every clue in traced.evidence { retraced.evidence.has(clue) }
  require every clue in retraced.evidence {
    traced.evidence.has(clue) or not splits(history, traced, species, clue.facet())
  }

  claim if possible_populations(history, traced) returns before
      and possible_populations(history, retraced) returns after {
    every population in before { after.has(population) }
  }

  held = history.concepts[species].populations
  prove every one in held {
    if is_agreed(history, retraced, one) { is_agreed(history, traced, one) }
  }

  prove every one in held {
    every other in held {
      if is_agreed(history, retraced, one) and is_agreed(history, traced, other) {
        every clue in retraced.evidence { always_had(history, other, clue) }
      }
    }
  }

  prove every one in held {
    every other in held {
      if is_agreed(history, retraced, one) and is_agreed(history, traced, other) {
        is_agreed(history, retraced, other)
      }
    }
  }
}

fn always_had(history: History, population: Int, clue: Feature) -> Bool {
  history.concepts.all(
    concept => not concept.populations.has(population) or concept.features.has(clue)
  )
}

// The species that a beetle could have been in some year, alphabetically. There's usually just one.
pub data Filing { species: List<Int>, may_be_undescribed: Bool = false }

pub fn filing_in(history: History, populations: [Int], year: Int) -> Filing {
  claim has_no_repeats(result.species)
  claim every id: Int {
    result.species.has(id)
      == any population in populations { holder_among(history.concepts, population, year) == id }
  }

  claim result.may_be_undescribed
    == any population in populations { holder_among(history.concepts, population, year) is none }

  holders = populations.map(population => holder_among(history.concepts, population, year))
  Filing {
    species: Set.of(holders.filter_map(holder => holder))
      .keys()
      .sorted_by(id => alphabetical(history, id)),
    may_be_undescribed: holders.has(none),
  }
}

pub fn Filing.is_in_doubt(self) -> Bool {
  @species.size > 1 or (@species.size == 1 and @may_be_undescribed)
}

// Filings go alphabetically, and the one with no name goes last.
pub fn Filing.order(self, history: History) -> (Bool, List<(Text, Int)>, Bool) {
  (@species.is_empty(), @species.map(id => alphabetical(history, id)), @may_be_undescribed)
}

// Two species may have the same name, so the id breaks a tie.
fn alphabetical(history: History, id: Int) -> (Text, Int) {
  (history.concepts[id].name.binomial(), id)
}

// Populations that were one species are filed under that alone. So their specimens share an entry,
// and in today's year a specimen is filed under the species that it's settled as.
pub proof fn one_species_is_one_filing(
  history: History,
  populations: [Int],
  year: Int,
  species: Int,
) {
  require 0 <= species < history.concepts.size and history.concepts[species].is_accepted_in(year)
  require not populations.is_empty()
  require every population in populations { history.concepts[species].populations.has(population) }
  claim filing_in(history, populations, year) == Filing { species: [species] }

  prove every population in populations {
    holder_among(history.concepts, population, year) == species
  } by {
    holder_is_the_accepted_one(history, population, year, species)
  }
}
