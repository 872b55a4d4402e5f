// Sorts a drawer's rows by what the tracer makes of their labels.
import ./drawer { Row }
import ./features { Facet }
import ./history { History }
import ./questions { open_questions }
import ./reading { read_and_trace }
import ./specimen { Specimen }
import ./tracing { Tracing, true_species_is_never_hidden }
import ./verdict { fits }

pub table State | label: Str {
  ready         | "Ready"
  caution       | "Caution"
  ambiguous     | "Ambiguous"
  misfit        | "Doesn’t fit"
  unknown       | "Unknown name"
}

// `traced` is none if nobody ever published the name.
pub data TracedRow { row: Row, traced: Tracing? }

pub fn TracedRow.state(self) -> State {
  claim (result == :unknown) == (@traced is none)
  claim if @traced is some(tracing) {
    (result == :ready) == tracing.is_ready()
      and (result == :caution)
        == (tracing.verdict is :settled(_) and not tracing.cautions.is_empty())
      and (result == :ambiguous) == (tracing.verdict is :ambiguous(_))
  }

  tracing = @traced else return :unknown
  match tracing.verdict {
    :settled(_) => if tracing.cautions.is_empty() { :ready } else { :caution }
    :ambiguous(_) => :ambiguous
    :contradicted => :misfit
  }
}

pub fn TracedRow.possible(self) -> List<Int> { @traced?.possible() else [] }

pub fn TracedRow.cautioned(self) -> List<Int> { @traced?.cautioned() else [] }

// Returns the unanswered questions that tell the possible species apart.
pub fn TracedRow.questions(self, history: History) -> List<Facet> {
  open_questions(history.concepts_of(@possible()), @row.label.evidence)
}

pub fn in_state(traced_rows: [TracedRow], state: State) -> List<TracedRow> {
  claim every traced_row: TracedRow {
    result.has(traced_row) == (traced_rows.has(traced_row) and traced_row.state() == state)
  }

  traced_rows.filter(traced_row => traced_row.state() == state)
}

pub proof fn each_row_counts_once(traced_rows: [TracedRow]) {
  claim in_state(traced_rows, :ready).size
      + in_state(traced_rows, :caution).size
      + in_state(traced_rows, :ambiguous).size
      + in_state(traced_rows, :misfit).size
      + in_state(traced_rows, :unknown).size
    == traced_rows.size
}

// Only a Ready row is given a name today. The tally, the slips and the CSV file all go by this.
pub fn TracedRow.species(self) -> Int? {
  claim (result is none) == (@state() != :ready)
  claim if result is some(id) { @traced is some(tracing) and tracing.verdict == :settled(id) }

  if @state() != :ready { return none }
  @possible().first()
}

// No row is named as one species while it could be another. Whichever book its specimen was rightly
// named from, so long as it's truly described, any name that it's given today is its true one.
pub proof fn named_species_is_the_true_one(
  history: History,
  binomials: [Text],
  present: Int,
  row: Row,
  specimen: Specimen,
) {
  require specimen.is_rightly_labeled(history, binomials, present, row.label)
  require fits(history.concepts[specimen.species], row.label.evidence)

  spec traced = read_and_trace(history, binomials, present, row.label)
  claim if TracedRow { row, traced }.species() is some(named) { named == specimen.species }

  if traced is some(tracing) {
    true_species_is_never_hidden(
      history, tracing.binomial, tracing.dated, row.label.evidence, row.label.allows_older_books,
      specimen,
    )
  }
}
