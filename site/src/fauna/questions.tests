// Tries each further clue on the real catalog's settled labels, and watches the tracer's line.
import ../rules/differences { tells_apart }
import ../rules/features { Facet, Feature }
import ../rules/filing { Filing, filing_in }
import ../rules/forms { possible_forms }
import ../rules/label { Label }
import ../rules/questions { bears_on_caution, is_asked }
import ../rules/tracing { Tracing }
import ./fauna { binomials, concept_of, fauna }
import ./literature { Work }
import ./real_labels { trace_published }

fn clues_for(species: [Int]) -> List<Feature> {
  Set.of(species.flat_map(id => concept_of(id).features))
    .keys()
    .filter(clue => clue.facet().is_observable())
}

fn entries(tracing: Tracing) -> List<Filing> {
  forms = possible_forms(fauna.history, tracing)
  Work.all.map(work => filing_in(fauna.history, forms, work.year))
}

fn trays(filed: Filing) -> Int {
  filed.species.size + if filed.may_be_undescribed { 1 } else { 0 }
}

// Returns the facets in which some answer would take a tray off a settled label's line.
fn narrowing_facets(written: Label) -> List<Facet> {
  before = trace_published(written)
  trays_before = entries(before).map(filed => trays(filed))
  clues_for(before.species_in_question())
    .filter(clue => {
      after = trace_published(written.observing(clue.facet(), clue))
      after.verdict == before.verdict
        and any at, filed in entries(after) { trays(filed) < trays_before[at] }
    })
    .map(clue => clue.facet())
}

// Returns a name's labels that are settled by at most one clue.
fn settled_labels(name: Str, date: Str, allows_older_books: Bool) -> List<Label> {
  bare = Label { name, date, allows_older_books }
  labels = [bare]
    + clues_for(trace_published(bare).candidates).map(clue => bare.observing(clue.facet(), clue))
  labels.filter(written => trace_published(written).verdict is :settled(_))
}

test "a settled label is also asked just those questions that could narrow its entry in some year" {
  set_time_limit(3m)
  (date, allows_older_books) = each(("", false), ("1960", false), ("2027", false), ("2027", true))
  for name in binomials {
    // A sole candidate is asked everything, whatever its evidence.
    bare = trace_published(Label { name, date, allows_older_books })
    if bare.candidates.size == 1 {
      expect Facet.all.all(facet => is_asked(fauna.history, bare, facet))
      continue
    }

    for written in settled_labels(name, date, allows_older_books) {
      tracing = trace_published(written)
      narrowing = narrowing_facets(written)
      for facet in Facet.all.filter(facet => facet.is_observable()) {
        is_needed = narrowing.has(facet)
          or written.evidence.any(clue => clue.facet() == facet)
          or tells_apart(facet, fauna.history.concepts_of(tracing.candidates))
          or bears_on_caution(fauna.history, tracing, facet)
        expect (written, facet, is_asked(fauna.history, tracing, facet))
          == (written, facet, is_needed)
      }
    }
  }
}
