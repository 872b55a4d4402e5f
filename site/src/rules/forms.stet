// Works out which forms a specimen could be. Today's species isn't enough to go by, since it may
// join forms that an older book kept apart.
import ./features { Feature }
import ./history { History }
import ./specimen { Specimen }
import ./tracing { Tracing, true_species_is_never_hidden }
import ./verdict { fits, mismatches }

// Returns the forms that a specimen could be, of all its possible and cautioned species. The tally,
// and the tracer's line, questions and picture, all go by this.
pub fn possible_forms(history: History, traced: Tracing) -> List<Int> {
  spec concepts = history.concepts
  spec species = traced.species_in_question()
  claim result.is_empty() == species.is_empty()

  // Just the forms that agree with the label and its evidence are left, unless none does.
  claim every form: Int {
    result.has(form)
      == ((any id in species { concepts[id].forms.has(form) })
        and (is_agreed(history, traced, form) or every id in species {
          every other in concepts[id].forms { not is_agreed(history, traced, other) }
        }))
  }

  all = traced.species_in_question().flat_map(id => history.concepts[id].forms)

  // A sole form is left whether it agrees or not. Most species have just one, so this spares a
  // large drawer a search of the whole history for each of their rows.
  if all.size == 1 { return all }
  agreeing = all.filter(form => agrees_with(history, traced, form))
  if agreeing.is_empty() { all } else { agreeing }
}

// An older book counts even if it isn't allowed for. It raises no caution when it leads to the same
// species today, but it may have meant another of that species' forms.
pub fn agrees_with(history: History, traced: Tracing, form: Int) -> Bool {
  claim result == is_agreed(history, traced, form)

  var is_named = false
  for id, concept in history.concepts {
    if not concept.forms.has(form) { continue }
    if not mismatches(concept, traced.evidence).is_empty() { return false }
    was_out = traced.dated is some(year) and concept.from <= year
    if traced.pins.has(id) or (was_out and concept.name.binomial() == traced.binomial) {
      is_named = true
    }
  }

  is_named
}

// This is opaque because the proofs in questions.stet mostly need to know just which forms agree,
// and not why. If the prover looks inside at every use, it gets lost, and two of them fail.
pub spec fn is_agreed(history: History, traced: Tracing, form: Int) -> Bool {
  opaque

  could_be_meant(history, traced, form) and is_true_of(history, traced.evidence, form)
}

// The label pins a species that held the form, or a book that was out gave one that name.
spec fn could_be_meant(history: History, traced: Tracing, form: Int) -> Bool {
  any id, concept in history.concepts {
    concept.forms.has(form)
      and (traced.pins.has(id)
        or (concept.name.binomial() == traced.binomial
          and traced.dated is some(year)
          and concept.from <= year))
  }
}

// What's true of a form is true of each species that it has belonged to.
pub spec fn is_true_of(history: History, evidence: [Feature], form: Int) -> Bool {
  every concept in history.concepts {
    if concept.forms.has(form) { fits(concept, evidence) }
  }
}

// Whichever book a specimen was rightly named from, so long as it's truly described, its own form
// isn't ruled out.
pub proof fn true_form_is_possible(
  history: History,
  binomial: Str,
  dated: Int?,
  evidence: [Feature],
  allows_older_books: Bool,
  specimen: Specimen,
) {
  require specimen.is_rightly_named(history, binomial, dated)
  require is_true_of(history, evidence, specimen.form)

  spec traced = Tracing(history, binomial, dated, evidence, allows_older_books)
  claim if possible_forms(history, traced) returns possible { possible.has(specimen.form) }

  true_species_is_never_hidden(history, binomial, dated, evidence, allows_older_books, specimen)
  prove traced.species_in_question().has(specimen.species)
  prove is_agreed(history, traced, specimen.form)
}
