// Works out what a specimen's beetle was called in some year. Today's species isn't enough to go
// by, since it may join forms that an older book kept apart.
import ./dates { read_year }
import ./features { Facet, Feature }
import ./history { History, holder_among, holder_is_the_accepted_one }
import ./label { Label }
import ./reading { read_and_trace }
import ./trace { has_no_repeats }
import ./tracing { Tracing, true_species_is_never_hidden }
import ./verdict { fits, mismatches }
import ./written_names { read_name }

// Returns the forms that a specimen could be, of all its possible and cautioned species. The tally
// and the tracer both go by this.
pub fn possible_forms(history: History, traced: Tracing) -> List<Int> {
  claim if traced.verdict is :settled(species) and traced.cautions.is_empty() {
    held = history.concepts[species].forms
    every form: Int {
      result.has(form)
        == (held.has(form)
          and (is_agreed(history, traced, form)
            or every other in held { not is_agreed(history, traced, other) }))
    }
  }

  forms_left(history, traced, traced.species_in_question())
}

// Returns those of some species' forms that the label and its evidence don't rule out.
pub fn forms_left(history: History, traced: Tracing, species: [Int]) -> List<Int> {
  spec concepts = history.concepts
  require every id in species { 0 <= id < history.concepts.size }
  claim result.is_empty() == species.is_empty()
  claim every form: Int {
    result.has(form)
      == ((any id in species { concepts[id].forms.has(form) })
        and (is_agreed(history, traced, form) or every id in species {
          every other in concepts[id].forms { not is_agreed(history, traced, other) }
        }))
  }

  all = species.flat_map(id => history.concepts[id].forms)
  if all.size == 1 { return all }
  agreeing = all.filter(form => agrees_with(history, traced, form))
  if agreeing.is_empty() { all } else { agreeing }
}

// An older book counts even if it isn't allowed for. It raises no caution when it leads to the same
// species today, but it may have meant another of that species' forms.
fn agrees_with(history: History, traced: Tracing, form: Int) -> Bool {
  claim result == is_agreed(history, traced, form)

  var is_named = false
  for id, concept in history.concepts {
    if not concept.forms.has(form) { continue }
    if not mismatches(concept, traced.evidence).is_empty() { return false }
    was_out = traced.dated is some(year) and concept.from <= year
    if traced.pins.has(id) or (was_out and concept.name.binomial() == traced.binomial) {
      is_named = true
    }
  }

  is_named
}

spec fn is_agreed(history: History, traced: Tracing, form: Int) -> Bool {
  opaque

  could_be_meant(history, traced, form) and is_true_of(history, traced.evidence, form)
}

// The label pins a species that held the form, or a book that was out gave one that name.
spec fn could_be_meant(history: History, traced: Tracing, form: Int) -> Bool {
  any id, concept in history.concepts {
    concept.forms.has(form)
      and (traced.pins.has(id)
        or (concept.name.binomial() == traced.binomial
          and traced.dated is some(year)
          and concept.from <= year))
  }
}

// What's true of a form is true of each species that it has belonged to.
pub spec fn is_true_of(history: History, evidence: [Feature], form: Int) -> Bool {
  every concept in history.concepts {
    if concept.forms.has(form) { fits(concept, evidence) }
  }
}

// Whichever book a specimen was rightly named from, so long as it's truly described, its own form
// isn't ruled out.
pub proof fn true_form_is_possible(
  history: History,
  binomial: Str,
  dated: Int?,
  evidence: [Feature],
  allows_older_books: Bool,
  form: Int,
  meant: Int,
  true_species: Int,
) {
  spec concepts = history.concepts

  require 0 <= meant < concepts.size and 0 <= true_species < concepts.size
  require concepts[meant].name.binomial() == binomial and concepts[meant].forms.has(form)
  require if dated is some(year) { concepts[meant].from <= year }
  require concepts[true_species].until is none and concepts[true_species].forms.has(form)
  require is_true_of(history, evidence, form)

  spec traced = Tracing(history, binomial, dated, evidence, allows_older_books)
  claim if possible_forms(history, traced) returns possible { possible.has(form) }

  true_species_is_never_hidden(
    history, binomial, dated, evidence, allows_older_books, form, meant, true_species,
  )
  prove traced.species_in_question().has(true_species)
  prove is_agreed(history, traced, form)
}

// Whether some observation of this facet would keep one of a specimen's forms, and rule out
// another. If none agrees with the label and its evidence, more evidence can't make one agree.
pub fn tells_forms_apart(history: History, traced: Tracing, facet: Facet) -> Bool {
  claim if traced.verdict is :settled(species) and splits(history, traced, species, facet) {
    result
  }

  agreeing = possible_forms(history, traced).filter(form => agrees_with(history, traced, form))
  facet.features().any(
    clue => agreeing.any(one => always_had(history, one, clue))
      and agreeing.any(other => not always_had(history, other, clue))
  )
}

// Of two of a species' forms that agree with the label, some clue is true of just one.
pub spec fn splits(history: History, traced: Tracing, species: Int, facet: Facet) -> Bool {
  0 <= species < history.concepts.size and any one in history.concepts[species].forms {
    any other in history.concepts[species].forms {
      is_agreed(history, traced, one) and is_agreed(history, traced, other) and any clue: Feature {
        clue.facet() == facet
          and always_had(history, one, clue)
          and not always_had(history, other, clue)
      }
    }
  }
}

// Clues that split no forms are true of all those that agreed or of none, and if none agrees, none
// is ruled out.
pub proof fn idle_clues_rule_out_nothing(
  history: History,
  traced: Tracing,
  retraced: Tracing,
  species: Int,
) {
  require 0 <= species < history.concepts.size
  require traced.verdict == :settled(species) and traced.cautions.is_empty()
  require retraced.verdict == :settled(species) and retraced.cautions.is_empty()
  require retraced.pins == traced.pins
    and retraced.binomial == traced.binomial
    and retraced.dated == traced.dated
  require every clue in traced.evidence { retraced.evidence.has(clue) }
  require every clue in retraced.evidence {
    traced.evidence.has(clue) or not splits(history, traced, species, clue.facet())
  }

  claim if possible_forms(history, traced) returns before
      and possible_forms(history, retraced) returns after {
    every form in before { after.has(form) }
  }

  held = history.concepts[species].forms
  prove every one in held {
    if is_agreed(history, retraced, one) { is_agreed(history, traced, one) }
  }

  prove every one in held {
    every other in held {
      if is_agreed(history, retraced, one) and is_agreed(history, traced, other) {
        every clue in retraced.evidence { always_had(history, other, clue) }
      }
    }
  }

  prove every one in held {
    every other in held {
      if is_agreed(history, retraced, one) and is_agreed(history, traced, other) {
        is_agreed(history, retraced, other)
      }
    }
  }
}

fn always_had(history: History, form: Int, clue: Feature) -> Bool {
  history.concepts.all(concept => not concept.forms.has(form) or concept.features.has(clue))
}

// The species that a beetle could have been in some year, alphabetically. There's usually just one.
pub data Filing { species: List<Int>, may_be_undescribed: Bool = false }

pub fn filing_in(history: History, forms: [Int], year: Int) -> Filing {
  claim has_no_repeats(result.species)
  claim every id: Int {
    result.species.has(id) == any form in forms { holder_among(history.concepts, form, year) == id }
  }

  claim result.may_be_undescribed
    == any form in forms { holder_among(history.concepts, form, year) is none }

  holders = forms.map(form => holder_among(history.concepts, form, year))
  Filing {
    species: Set.of(holders.filter_map(holder => holder))
      .keys()
      .sorted_by(id => alphabetical(history, id)),
    may_be_undescribed: holders.has(none),
  }
}

pub fn Filing.is_in_doubt(self) -> Bool {
  @species.size > 1 or (@species.size == 1 and @may_be_undescribed)
}

// Filings go alphabetically, and the one with no name goes last.
pub fn Filing.order(self, history: History) -> (Bool, List<(Text, Int)>, Bool) {
  (@species.is_empty(), @species.map(id => alphabetical(history, id)), @may_be_undescribed)
}

// Two species may have the same name, so the id breaks a tie.
fn alphabetical(history: History, id: Int) -> (Text, Int) {
  (history.concepts[id].name.binomial(), id)
}

// Forms that were one species are filed under that alone. So their specimens share an entry, and in
// today's year a specimen is filed under the species that it's settled as.
pub proof fn one_species_is_one_filing(history: History, forms: [Int], year: Int, species: Int) {
  require 0 <= species < history.concepts.size and history.concepts[species].is_accepted_in(year)
  require not forms.is_empty()
  require every form in forms { history.concepts[species].forms.has(form) }
  claim filing_in(history, forms, year) == Filing { species: [species] }

  prove every form in forms { holder_among(history.concepts, form, year) == species } by {
    holder_is_the_accepted_one(history, form, year, species)
  }
}

// The tracer's line hides no specimen's name, whatever the verdict. Whichever book it was rightly
// named from, so long as it's truly described, the line has what its beetle was in the year.
pub proof fn tracer_has_the_true_name(
  history: History,
  binomials: [Text],
  present: Int,
  written: Label,
  form: Int,
  meant: Int,
  true_species: Int,
  year: Int,
) {
  spec concepts = history.concepts
  spec traced = read_and_trace(history, binomials, present, written)

  require 0 <= meant < concepts.size and 0 <= true_species < concepts.size
  require read_name(written.name, binomials) == concepts[meant].name.binomial()
  require if read_year(written.date, present) is some(dated) { concepts[meant].from <= dated }
  require concepts[meant].forms.has(form)
  require concepts[true_species].until is none and concepts[true_species].forms.has(form)
  require is_true_of(history, written.evidence, form)

  claim traced is not none
  claim if traced is some(tracing)
      and possible_forms(history, tracing) returns possible
      and filing_in(history, possible, year) returns filed {
    if holder_among(history.concepts, form, year) is some(holder) {
      filed.species.has(holder)
    } else {
      filed.may_be_undescribed
    }
  }

  if traced is some(tracing) {
    true_form_is_possible(
      history, tracing.binomial, tracing.dated, written.evidence, written.allows_older_books, form,
      meant, true_species,
    )
  }
}
