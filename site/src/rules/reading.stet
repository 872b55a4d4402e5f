// Goes from a label, as it was typed, to its tracing.
import ./dates { read_year }
import ./history { History }
import ./label { Label }
import ./names { Author, Name }
import ./older_books { pinned_meanings }
import ./trace { candidates_of, meanings }
import ./tracing { Tracing }
import ./written_names { cites, read_name }

pub fn read_and_trace(
  history: History,
  binomials: [Text],
  present: Int,
  written: Label,
) -> Tracing? {
  claim (result is none) == (read_name(written.name, binomials) is none)
  claim if read_name(written.name, binomials) is some(name) {
    result == Tracing(
      history,
      name,
      year_to_trace(history, name, present, written),
      written.evidence,
      written.allows_older_books,
    )
  }

  binomial = try read_name(written.name, binomials)
  dated = year_to_trace(history, binomial, present, written)
  Tracing(history, binomial, dated, written.evidence, written.allows_older_books)
}

// Two authors may have coined the same name. If the label cites one whose name wasn't in use in its
// year, the year rules nothing out, as for any other name that was out of use.
fn year_to_trace(history: History, binomial: Str, present: Int, written: Label) -> Int? {
  year = try read_year(written.date, present)
  current = meanings(history, binomial, year)
  cites_another = history.concepts.any(
    concept => concept.name.binomial() == binomial
      and cites(written.name, concept.name.author)
      and current.all(id => history.concepts[id].name.author != concept.name.author)
  )

  if cites_another { none } else { year }
}

// Whichever year an unclear date stands for, tracing it as undated loses none of that year's
// candidates.
pub proof fn undated_covers_every_year(
  history: History,
  binomial: Str,
  year: Int,
  allows_older_books: Bool,
) {
  claim every id in candidates_of(
    history,
    pinned_meanings(history, binomial, year, allows_older_books),
  ) {
    candidates_of(history, pinned_meanings(history, binomial, none, allows_older_books)).has(id)
  }
}

// An unclear date gives the same pins, ribbons, candidates and verdict as no date at all.
pub proof fn unclear_date_is_no_date(
  history: History,
  binomials: [Text],
  present: Int,
  written: Label,
) {
  require read_year(written.date, present) is none
  claim read_and_trace(history, binomials, present, written)
    == read_and_trace(history, binomials, present, Label { ..written, date: "" })
}

// Whatever date the collector meant by an unclear one, none of its candidates is lost.
pub proof fn unclear_date_loses_nothing(
  history: History,
  binomials: [Text],
  present: Int,
  written: Label,
  meant: Text,
) {
  require read_year(written.date, present) is none
  claim if read_and_trace(history, binomials, present, Label { ..written, date: meant })
      is some(exact) {
    read_and_trace(history, binomials, present, written) is some(traced)
      and every id in exact.candidates { traced.candidates.has(id) }
  }

  if read_name(written.name, binomials) is some(name) and read_year(meant, present) is some(year) {
    undated_covers_every_year(history, name, year, written.allows_older_books)
  }
}

// If a label cites an author who used its name, then one of its pins is on that author's name.
pub proof fn cited_author_is_followed(
  history: History,
  binomials: [Text],
  present: Int,
  written: Label,
  cited: Name,
) {
  require any concept in history.concepts { concept.name == cited }
  require read_name(written.name, binomials) == cited.binomial()
  require cites(written.name, cited.author)
  claim read_and_trace(history, binomials, present, written) is some(traced)
    and any id in traced.pins { history.concepts[id].name.author == cited.author }

  // The author's name is among the label's own meanings, which older books only add to.
  dated = year_to_trace(history, cited.binomial(), present, written)
  own = meanings(history, cited.binomial(), dated)
  prove any id in own { history.concepts[id].name.author == cited.author }
  prove every id in own {
    pinned_meanings(history, cited.binomial(), dated, written.allows_older_books).has(id)
  }
}

// Whoever a label cites, it keeps every candidate of its name and year. If it cites nobody, those
// alone decide.
pub proof fn author_rules_nothing_out(
  history: History,
  binomials: [Text],
  present: Int,
  written: Label,
  binomial: Text,
) {
  spec by_date = Tracing(
    history,
    binomial,
    read_year(written.date, present),
    written.evidence,
    written.allows_older_books,
  )

  require read_name(written.name, binomials) == binomial

  claim read_and_trace(history, binomials, present, written) is some(traced)
    and every id in by_date.candidates { traced.candidates.has(id) }
  claim if every author: Author { not cites(written.name, author) } {
    read_and_trace(history, binomials, present, written) == by_date
  }

  if read_year(written.date, present) is some(year) {
    undated_covers_every_year(history, binomial, year, written.allows_older_books)
  }
}
