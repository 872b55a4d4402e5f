// Sorts a drawer's rows by what the tracer makes of their labels.
import ./dates { read_year }
import ./differences { open_questions }
import ./drawer { Row }
import ./features { Facet }
import ./filing {
  Filing, filing_in, is_true_of, one_species_is_one_filing, possible_forms, true_form_is_possible,
}
import ./history { History, holder_among }
import ./label { Label }
import ./reading { read_and_trace }
import ./tracing { Tracing, true_species_is_never_hidden }
import ./verdict { fits }
import ./written_names { read_name }

pub table State | label: Str {
  ready         | "Ready"
  caution       | "Caution"
  ambiguous     | "Ambiguous"
  misfit        | "Doesn’t fit"
  unknown       | "Unknown name"
}

// `traced` is none if nobody ever published the name.
pub data TracedRow { row: Row, traced: Tracing? }

pub fn TracedRow.state(self) -> State {
  claim (result == :unknown) == (@traced is none)
  claim if @traced is some(tracing) {
    (result == :ready) == (tracing.verdict is :settled(_) and tracing.cautions.is_empty())
      and (result == :caution)
        == (tracing.verdict is :settled(_) and not tracing.cautions.is_empty())
      and (result == :ambiguous) == (tracing.verdict is :ambiguous(_))
  }

  tracing = @traced else return :unknown
  match tracing.verdict {
    :settled(_) => if tracing.cautions.is_empty() { :ready } else { :caution }
    :ambiguous(_) => :ambiguous
    :contradicted => :misfit
  }
}

pub fn TracedRow.possible(self) -> List<Int> {
  tracing = @traced else return []
  tracing.verdict.still_possible(tracing.candidates)
}

pub fn TracedRow.cautioned(self) -> List<Int> {
  tracing = @traced else return []
  tracing.cautions.map(lead => lead.species)
}

// Returns the unanswered questions that tell the possible species apart.
pub fn TracedRow.questions(self, history: History) -> List<Facet> {
  open_questions(history.concepts_of(@possible()), @row.label.evidence)
}

pub fn in_state(traced_rows: [TracedRow], state: State) -> List<TracedRow> {
  claim every traced_row: TracedRow {
    result.has(traced_row) == (traced_rows.has(traced_row) and traced_row.state() == state)
  }

  traced_rows.filter(traced_row => traced_row.state() == state)
}

pub proof fn each_row_counts_once(traced_rows: [TracedRow]) {
  claim in_state(traced_rows, :ready).size
      + in_state(traced_rows, :caution).size
      + in_state(traced_rows, :ambiguous).size
      + in_state(traced_rows, :misfit).size
      + in_state(traced_rows, :unknown).size
    == traced_rows.size
}

// Only a Ready row is given a name today. The tally, the slips and the CSV file all go by this.
pub fn TracedRow.species(self) -> Int? {
  claim (result is none) == (@state() != :ready)
  claim if result is some(id) { @traced is some(tracing) and tracing.verdict == :settled(id) }

  if @state() != :ready { return none }
  @possible().first()
}

// No row is named as one species while it could be another. Whichever book its specimen was rightly
// named from, so long as it's truly described, any name that it's given today is its true one.
pub proof fn named_species_is_the_true_one(
  history: History,
  binomials: [Text],
  present: Int,
  row: Row,
  form: Int,
  meant: Int,
  true_species: Int,
) {
  spec concepts = history.concepts
  spec traced = read_and_trace(history, binomials, present, row.label)

  require 0 <= meant < concepts.size and 0 <= true_species < concepts.size
  require read_name(row.label.name, binomials) == concepts[meant].name.binomial()
  require if read_year(row.label.date, present) is some(year) { concepts[meant].from <= year }
  require concepts[meant].forms.has(form)
  require concepts[true_species].until is none and concepts[true_species].forms.has(form)
  require fits(concepts[true_species], row.label.evidence)

  claim if TracedRow { row, traced }.species() is some(named) { named == true_species }

  if traced is some(tracing) {
    true_species_is_never_hidden(
      history, tracing.binomial, tracing.dated, row.label.evidence, row.label.allows_older_books,
      form, meant, true_species,
    )
  }
}

// A Ready row, with the forms that its beetle could be. No year changes those.
pub data ReadySpecimen { number: Text, forms: List<Int> }

pub fn ready_specimens(history: History, traced_rows: [TracedRow]) -> List<ReadySpecimen> {
  claim result.map(specimen => specimen.number)
    == in_state(traced_rows, :ready).map(traced_row => traced_row.row.pasted.number)
  claim every specimen: ReadySpecimen {
    result.has(specimen)
      == any traced_row in traced_rows { traced_row.specimen(history) == specimen }
  }

  traced_rows.filter_map(traced_row => traced_row.specimen(history))
}

fn TracedRow.specimen(self, history: History) -> ReadySpecimen? {
  claim (result is none) == (@state() != :ready)

  // So in every year, the tally files it just as the tracer does.
  claim if result is some(specimen) {
    @traced is some(tracing) and specimen.forms == possible_forms(history, tracing)
  }

  if @state() != :ready { return none }
  ReadySpecimen { number: @row.pasted.number, forms: possible_forms(history, try @traced) }
}

// An entry of the tally has the numbers of the Ready specimens that are filed alike.
pub data Entry { filing: Filing, numbers: List<Text> }

pub fn tally(history: History, specimens: [ReadySpecimen], year: Int) -> List<Entry> {
  claim result.all_distinct(entry => entry.filing)
  claim every filing: Filing {
    (any entry in result { entry.filing == filing })
      == any specimen in specimens { filing_in(history, specimen.forms, year) == filing }
  }

  claim every entry in result {
    entry.numbers
      == specimens
        .filter(specimen => filing_in(history, specimen.forms, year) == entry.filing)
        .map(specimen => specimen.number)
  }

  claim every number: Text {
    result.sum(entry => entry.numbers.count(other => other == number))
      == specimens.count(specimen => specimen.number == number)
  }

  var entries = Map<Filing, Entry>()
  for at, specimen in specimens {
    invariant every filing, entry in entries {
      entry.filing == filing
        and entry.numbers
          == specimens[..at]
            .filter(done => filing_in(history, done.forms, year) == filing)
            .map(done => done.number)
    }

    invariant every filing: Filing {
      entries.has(filing)
        == any done in specimens[..at] { filing_in(history, done.forms, year) == filing }
    }

    invariant every number: Text {
      entries.values().sum(entry => entry.numbers.count(other => other == number))
        == specimens[..at].count(done => done.number == number)
    }

    filing = filing_in(history, specimen.forms, year)
    entries.get_or_insert(filing, Entry { filing, numbers: [] }).numbers.push(specimen.number)
  }

  entries.values().sorted_by(entry => entry.filing.order(history))
}

// In every year, the tally has each Ready row exactly once, and no other row.
pub proof fn each_ready_row_is_tallied_once(
  history: History,
  traced_rows: [TracedRow],
  year: Int,
  number: Text,
) {
  claim if ready_specimens(history, traced_rows) returns specimens
      and tally(history, specimens, year) returns entries {
    entries.sum(entry => entry.numbers.count(other => other == number))
      == in_state(traced_rows, :ready).count(traced_row => traced_row.row.pasted.number == number)
  }
}

// The tracer's line hides no specimen's name, whatever the verdict. Whichever book it was rightly
// named from, so long as it's truly described, the line has what its beetle was in the year.
pub proof fn tracer_has_the_true_name(
  history: History,
  binomials: [Text],
  present: Int,
  written: Label,
  form: Int,
  meant: Int,
  true_species: Int,
  year: Int,
) {
  spec concepts = history.concepts
  spec traced = read_and_trace(history, binomials, present, written)

  require 0 <= meant < concepts.size and 0 <= true_species < concepts.size
  require read_name(written.name, binomials) == concepts[meant].name.binomial()
  require if read_year(written.date, present) is some(dated) { concepts[meant].from <= dated }
  require concepts[meant].forms.has(form)
  require concepts[true_species].until is none and concepts[true_species].forms.has(form)
  require is_true_of(history, written.evidence, form)

  claim traced is not none
  claim if traced is some(tracing)
      and possible_forms(history, tracing) returns possible
      and filing_in(history, possible, year) returns filed {
    if holder_among(history.concepts, form, year) is some(holder) {
      filed.species.has(holder)
    } else {
      filed.may_be_undescribed
    }
  }

  if traced is some(tracing) {
    true_form_is_possible(
      history, tracing.binomial, tracing.dated, written.evidence, written.allows_older_books, form,
      meant, true_species,
    )
  }
}

// No tally sends a specimen to the wrong tray. Whichever book it was rightly named from, so long as
// it's truly described, its entry has what its beetle was in the year, even if that's undescribed.
pub proof fn tally_has_the_true_name(
  history: History,
  binomials: [Text],
  present: Int,
  row: Row,
  form: Int,
  meant: Int,
  true_species: Int,
  year: Int,
) {
  spec concepts = history.concepts
  spec traced = read_and_trace(history, binomials, present, row.label)

  require 0 <= meant < concepts.size and 0 <= true_species < concepts.size
  require read_name(row.label.name, binomials) == concepts[meant].name.binomial()
  require if read_year(row.label.date, present) is some(dated) { concepts[meant].from <= dated }

  require concepts[meant].forms.has(form)
  require concepts[true_species].until is none and concepts[true_species].forms.has(form)
  require is_true_of(history, row.label.evidence, form)

  claim if TracedRow { row, traced }.specimen(history) is some(specimen) {
    filed = filing_in(history, specimen.forms, year)
    if holder_among(history.concepts, form, year) is some(holder) {
      filed.species.has(holder)
    } else {
      filed.may_be_undescribed
    }
  }

  tracer_has_the_true_name(history, binomials, present, row.label, form, meant, true_species, year)
}

// From the year that a Ready row's species began, the tally gives it just its name today.
pub proof fn recent_tally_has_todays_name(history: History, traced_row: TracedRow, year: Int) {
  require traced_row.species() is some(id)
    and 0 <= id < history.concepts.size
    and history.concepts[id].is_accepted_in(year)
  claim if traced_row.specimen(history) is some(specimen) and traced_row.species() is some(id) {
    filing_in(history, specimen.forms, year) == Filing { species: [id] }
  }

  if traced_row.specimen(history) is some(specimen) and traced_row.species() is some(id) {
    one_species_is_one_filing(history, specimen.forms, year, id)
  }
}

// Returns the position of the next row after `open` that isn't Ready, wrapping around.
pub fn next_to_settle(traced_rows: [TracedRow], open: Int) -> Int? {
  require 0 <= open < traced_rows.size
  claim (result is none)
    == every at, traced_row in traced_rows { at == open or traced_row.state() == :ready }
  claim if result is some(next) {
    0 <= next < traced_rows.size
      and next != open
      and traced_rows[next].state() != :ready
      and every at, traced_row in traced_rows {
        if open < at < next or (next < open and (at > open or at < next)) {
          traced_row.state() == :ready
        }
      }
  }

  for at in open + 1..traced_rows.size {
    if traced_rows[at].state() != :ready { return at }
  }

  traced_rows[..open].find_where(traced_row => traced_row.state() != :ready)
}

pub data Slip { number: Text, species: Int, pasted_name: Text }

pub fn slips(traced_rows: [TracedRow]) -> List<Slip> {
  claim result.size == in_state(traced_rows, :ready).size
  claim every slip: Slip {
    result.has(slip) == any traced_row in traced_rows {
      traced_row.species() == slip.species
        and traced_row.row.pasted.number == slip.number
        and traced_row.row.pasted.name == slip.pasted_name
    }
  }

  traced_rows.filter_map(traced_row => traced_row.slip())
}

fn TracedRow.slip(self) -> Slip? {
  Slip { number: @row.pasted.number, species: try @species(), pasted_name: @row.pasted.name }
}
