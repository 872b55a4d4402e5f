// Sorts a drawer's rows by what the tracer makes of their labels.
import ./differences { open_questions }
import ./drawer { Row }
import ./features { Facet }
import ./history { History }
import ./tracing { Tracing }

pub table State | label: Str {
  ready         | "Ready"
  caution       | "Caution"
  ambiguous     | "Ambiguous"
  misfit        | "Doesn’t fit"
  unknown       | "Unknown name"
}

// `traced` is none if nobody ever published the name.
pub data TracedRow { row: Row, traced: Tracing? }

pub fn TracedRow.state(self) -> State {
  tracing = @traced else return :unknown
  match tracing.outcome {
    :settled(_) => if tracing.cautions.is_empty() { :ready } else { :caution }
    :ambiguous(_) => :ambiguous
    :contradicted => :misfit
  }
}

pub fn TracedRow.possible(self) -> List<Int> {
  tracing = @traced else return []
  tracing.outcome.still_possible(tracing.today)
}

pub fn TracedRow.cautioned(self) -> List<Int> {
  tracing = @traced else return []
  tracing.cautions.map(lead => lead.species)
}

// Returns the unanswered questions that tell the possible species apart.
pub fn TracedRow.questions(self, history: History) -> List<Facet> {
  open_questions(history.concepts_of(@possible()), @row.label.evidence)
}

pub fn in_state(entries: [TracedRow], state: State) -> List<TracedRow> {
  entries.filter(entry => entry.state() == state)
}

// Only a Ready row is given a name today. The tally, the slips and the CSV file all go by this.
pub fn TracedRow.species(self) -> Int? {
  if @state() != :ready { return none }
  @possible().first()
}

// The numbers of the Ready specimens that are filed under one species.
pub data Pile { species: Int, numbers: List<Text> }

pub fn tally(history: History, entries: [TracedRow]) -> List<Pile> {
  Set.of(entries.filter_map(entry => entry.species()))
    .keys()
    .map(species => Pile { species, numbers: numbers_of(entries, species) })
    .sorted_by(pile => history.concepts[pile.species].name.binomial())
}

fn numbers_of(entries: [TracedRow], species: Int) -> List<Text> {
  entries.filter(entry => entry.species() == species).map(entry => entry.row.pasted.number)
}

// Returns the position of the next row after `open` that isn't Ready, wrapping around.
pub fn next_to_settle(entries: [TracedRow], open: Int) -> Int? {
  require 0 <= open < entries.size

  for at in open + 1..entries.size {
    if entries[at].state() != :ready { return at }
  }

  entries[..open].find_where(entry => entry.state() != :ready)
}

pub data Slip { number: Text, species: Int, pasted_name: Text }

pub fn slips(entries: [TracedRow]) -> List<Slip> { entries.filter_map(entry => entry.slip()) }

fn TracedRow.slip(self) -> Slip? {
  Slip { number: @row.pasted.number, species: try @species(), pasted_name: @row.pasted.name }
}
