// Works out what a specimen's beetle was called in some year, from the forms that it could be.
import ./forms { is_true_of, possible_forms, true_form_is_possible }
import ./history { History, holder_among, holder_is_the_accepted_one }
import ./label { Label }
import ./reading { read_and_trace }
import ./specimen { Specimen }
import ./trace { has_no_repeats }

// The species that a beetle could have been in some year, alphabetically. There's usually just one.
pub data Filing { species: List<Int>, may_be_undescribed: Bool = false }

pub fn filing_in(history: History, forms: [Int], year: Int) -> Filing {
  claim has_no_repeats(result.species)
  claim every id: Int {
    result.species.has(id) == any form in forms { holder_among(history.concepts, form, year) == id }
  }

  claim result.may_be_undescribed
    == any form in forms { holder_among(history.concepts, form, year) is none }

  holders = forms.map(form => holder_among(history.concepts, form, year))
  Filing {
    species: Set.of(holders.filter_map(holder => holder))
      .keys()
      .sorted_by(id => alphabetical(history, id)),
    may_be_undescribed: holders.has(none),
  }
}

pub fn Filing.is_in_doubt(self) -> Bool {
  @species.size > 1 or (@species.size == 1 and @may_be_undescribed)
}

// Filings go alphabetically, and the one with no name goes last.
pub fn Filing.order(self, history: History) -> (Bool, List<(Text, Int)>, Bool) {
  (@species.is_empty(), @species.map(id => alphabetical(history, id)), @may_be_undescribed)
}

// Two species may have the same name, so the id breaks a tie.
fn alphabetical(history: History, id: Int) -> (Text, Int) {
  (history.concepts[id].name.binomial(), id)
}

// Forms that were one species are filed under that alone. So their specimens share an entry, and in
// today's year a specimen is filed under the species that it's settled as.
pub proof fn one_species_is_one_filing(history: History, forms: [Int], year: Int, species: Int) {
  require 0 <= species < history.concepts.size and history.concepts[species].is_accepted_in(year)
  require not forms.is_empty()
  require every form in forms { history.concepts[species].forms.has(form) }
  claim filing_in(history, forms, year) == Filing { species: [species] }

  prove every form in forms { holder_among(history.concepts, form, year) == species } by {
    holder_is_the_accepted_one(history, form, year, species)
  }
}

// A filing has the species that a form was in the year, or allows that it wasn't yet described.
pub spec fn Filing.has_true_name(self, history: History, form: Int, year: Int) -> Bool {
  if holder_among(history.concepts, form, year) is some(holder) {
    @species.has(holder)
  } else {
    @may_be_undescribed
  }
}

// The tracer's line hides no specimen's name, whatever the verdict. Whichever book it was rightly
// named from, so long as it's truly described, the line has what its beetle was in the year.
pub proof fn tracer_has_the_true_name(
  history: History,
  binomials: [Text],
  present: Int,
  written: Label,
  specimen: Specimen,
  year: Int,
) {
  require specimen.is_rightly_labeled(history, binomials, present, written)
  require is_true_of(history, written.evidence, specimen.form)

  spec traced = read_and_trace(history, binomials, present, written)
  claim traced is not none
  claim if traced is some(tracing)
      and possible_forms(history, tracing) returns possible
      and filing_in(history, possible, year) returns filed {
    filed.has_true_name(history, specimen.form, year)
  }

  if traced is some(tracing) {
    true_form_is_possible(
      history, tracing.binomial, tracing.dated, written.evidence, written.allows_older_books,
      specimen,
    )
  }
}
