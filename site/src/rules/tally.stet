// Groups a drawer's Ready rows by what their beetles were called in some year.
import ./drawer { Row }
import ./filing { Filing, filing_in, one_species_is_one_filing, tracer_has_the_true_name }
import ./forms { is_true_of, possible_forms }
import ./history { History }
import ./reading { read_and_trace }
import ./row_states { TracedRow, in_state }
import ./specimen { Specimen }

// A Ready row, with the forms that its beetle could be. No year changes those.
pub data ReadySpecimen { number: Text, forms: List<Int> }

pub fn ready_specimens(history: History, traced_rows: [TracedRow]) -> List<ReadySpecimen> {
  claim result.map(specimen => specimen.number)
    == in_state(traced_rows, :ready).map(traced_row => traced_row.row.pasted.number)
  claim every specimen: ReadySpecimen {
    result.has(specimen)
      == any traced_row in traced_rows { ready_specimen(history, traced_row) == specimen }
  }

  traced_rows.filter_map(traced_row => ready_specimen(history, traced_row))
}

fn ready_specimen(history: History, traced_row: TracedRow) -> ReadySpecimen? {
  claim (result is none) == (traced_row.state() != :ready)

  // So in every year, the tally files it just as the tracer does.
  claim if result is some(specimen) {
    traced_row.traced is some(tracing) and specimen.forms == possible_forms(history, tracing)
  }

  if traced_row.state() != :ready { return none }
  ReadySpecimen {
    number: traced_row.row.pasted.number,
    forms: possible_forms(history, try traced_row.traced),
  }
}

// An entry of the tally has the numbers of the Ready specimens that are filed alike.
pub data Entry { filing: Filing, numbers: List<Text> }

pub fn tally(history: History, specimens: [ReadySpecimen], year: Int) -> List<Entry> {
  claim result.all_distinct(entry => entry.filing)
  claim every filing: Filing {
    (any entry in result { entry.filing == filing })
      == any specimen in specimens { filing_in(history, specimen.forms, year) == filing }
  }

  claim every entry in result {
    entry.numbers
      == specimens
        .filter(specimen => filing_in(history, specimen.forms, year) == entry.filing)
        .map(specimen => specimen.number)
  }

  claim every number: Text {
    result.sum(entry => entry.numbers.count(other => other == number))
      == specimens.count(specimen => specimen.number == number)
  }

  var entries = Map<Filing, Entry>()
  for at, specimen in specimens {
    invariant every filing, entry in entries {
      entry.filing == filing
        and entry.numbers
          == specimens[..at]
            .filter(done => filing_in(history, done.forms, year) == filing)
            .map(done => done.number)
    }

    invariant every filing: Filing {
      entries.has(filing)
        == any done in specimens[..at] { filing_in(history, done.forms, year) == filing }
    }

    invariant every number: Text {
      entries.values().sum(entry => entry.numbers.count(other => other == number))
        == specimens[..at].count(done => done.number == number)
    }

    filing = filing_in(history, specimen.forms, year)
    entries.get_or_insert(filing, Entry { filing, numbers: [] }).numbers.push(specimen.number)
  }

  entries.values().sorted_by(entry => entry.filing.order(history))
}

// In every year, the tally has each Ready row exactly once, and no other row.
pub proof fn each_ready_row_is_tallied_once(
  history: History,
  traced_rows: [TracedRow],
  year: Int,
  number: Text,
) {
  claim if ready_specimens(history, traced_rows) returns specimens
      and tally(history, specimens, year) returns entries {
    entries.sum(entry => entry.numbers.count(other => other == number))
      == in_state(traced_rows, :ready).count(traced_row => traced_row.row.pasted.number == number)
  }
}

// No tally sends a specimen to the wrong tray. Whichever book it was rightly named from, so long as
// it's truly described, its entry has what its beetle was in the year, even if that's undescribed.
pub proof fn tally_has_the_true_name(
  history: History,
  binomials: [Text],
  present: Int,
  row: Row,
  specimen: Specimen,
  year: Int,
) {
  require specimen.is_rightly_labeled(history, binomials, present, row.label)
  require is_true_of(history, row.label.evidence, specimen.form)

  spec traced = read_and_trace(history, binomials, present, row.label)
  claim if ready_specimen(history, TracedRow { row, traced }) is some(ready) {
    filing_in(history, ready.forms, year).has_true_name(history, specimen.form, year)
  }

  tracer_has_the_true_name(history, binomials, present, row.label, specimen, year)
}

// From the year that a Ready row's species began, the tally gives it just its name today.
pub proof fn recent_tally_has_todays_name(history: History, traced_row: TracedRow, year: Int) {
  require traced_row.species() is some(id)
    and 0 <= id < history.concepts.size
    and history.concepts[id].is_accepted_in(year)
  claim if ready_specimen(history, traced_row) is some(specimen)
      and traced_row.species() is some(id) {
    filing_in(history, specimen.forms, year) == Filing { species: [id] }
  }

  if ready_specimen(history, traced_row) is some(specimen) and traced_row.species() is some(id) {
    one_species_is_one_filing(history, specimen.forms, year, id)
  }
}
