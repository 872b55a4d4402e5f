// Puts what was found out about a label into words. Asterisks mark the italics.
import ../rules/dates { read_year }
import ../rules/features { Feature }
import ../rules/filing { Filing, filing_in }
import ../rules/forms { possible_forms }
import ../rules/questions { can_be_narrowed }
import ../rules/tracing { Tracing }
import ./fauna { binomial_of, concept_of, fauna }
import ./literature { Work, latest_work, present_year }
import ./stories { in_words }

pub fn headline(traced: Tracing) -> Text {
  match traced.verdict {
    :settled(only) => "Today it is *{binomial_of(only)}*"
    :ambiguous(left) if left.size == 2 => "Today it could be either of two species"
    :ambiguous(left) => "Today it could be any of {left.size} species"
    :contradicted => "The specimen doesn’t fit its label"
  }
}

// Names the species that an older book would lead to, each with the latest such book.
pub fn caution(traced: Tracing) -> Text? {
  if traced.cautions.is_empty() { return none }
  var names_by_work = Map<Work, List<Text>>()
  for lead in traced.cautions {
    work = latest_work(concept_of(lead.meaning).from)
    names_by_work.get_or_insert(work, []).push("*{binomial_of(lead.species)}*")
  }

  offers = names_by_work.map(
    (
      work,
      names,
    ) => "{in_words(names, conjunction: "or")}, going by {work.author.label}, {work.year}"
  )
  opening = if traced.verdict == :contradicted {
    "An older book would explain the specimen as"
  } else {
    "If it was named from an older book, it could also be"
  }

  "{opening} {offers.join("; or ")}."
}

// Explains which meanings of the name were followed, and why.
pub fn pins_in_words(traced: Tracing, date: Str) -> Text {
  name = "*{traced.binomial}*"
  fallback = "so every meaning that {name} has had is followed."
  year = traced.dated else {
    if date.is_blank() { return "The label has no date, {fallback}" }
    if read_year(date, present_year) is some(set_aside) {
      return "The name wasn’t in use in that author’s sense in {set_aside}, {fallback}"
    }

    return "The date gave no clear year, {fallback} "
      + "You can type the year alone if you’re sure of it: one full year, up to {present_year}."
  }

  in_use = traced.meanings_in_use(fauna.history)
  if in_use.is_empty() { return "The name wasn’t in use in {year}, {fallback}" }
  if in_use.size > 1 {
    return "In {year}, {name} had {in_use.size} meanings, and the label doesn’t say which it took."
  }

  meant = concept_of(in_use[0])
  if meant.until is some(until) {
    "In {year}, {name} meant what {latest_work(meant.from).author.label} had meant by it in "
      + "{meant.from}. That held until {latest_work(until).author.label}’s revision of {until}."
  } else {
    "In {year}, {name} already meant what it means today."
  }
}

// Says what the specimen would have been called in a year, in the tally's own words.
pub fn filing_line(traced: Tracing, year: Int) -> Text {
  filed = filing_in(fauna.history, possible_forms(fauna.history, traced), year)
  if filed.species.is_empty() { return "In {year}, it was not yet described." }
  "In {year}, it would have been filed under {filed_under(filed, year)}."
}

// Heads an entry in the drawer's tally.
pub fn filed_under(filed: Filing, year: Int) -> Text {
  if filed.species.is_empty() { return "Not yet described" }
  var names = filed.species.map(id => distinct_name(id, year))
  if filed.may_be_undescribed { names.push("not yet described") }
  in_words(names, conjunction: "or")
}

// If two species had one name in the year, a cabinet has a tray for each, so the author is given.
fn distinct_name(id: Int, year: Int) -> Text {
  name = concept_of(id).name
  bearers = fauna.history.concepts.count(
    other => other.name.genus == name.genus
      and other.name.epithet == name.epithet
      and other.is_accepted_in(year)
  )
  if bearers > 1 { "*{name.binomial()}* {name.citation()}" } else { "*{name.binomial()}*" }
}

// Joins a label's parts, and leaves out any that are blank.
pub fn as_written(parts: [Text]) -> Text { parts.filter(part => part != "").join(" · ") }

// Lists the evidence in the order that the questions are asked.
pub fn evidence_in_words(evidence: [Feature]) -> Text {
  evidence.sorted_by(clue => Int(clue.facet())).map(clue => clue.label()).join(", ")
}

// Says how far the evidence has got. It mentions any caution, which may have scrolled out of sight.
pub fn progress(traced: Tracing) -> Text {
  if traced.cautions.is_empty() { return progress_among_candidates(traced) }
  names = in_words(traced.cautioned().map(id => "*{binomial_of(id)}*"), conjunction: "or")
  "{progress_among_candidates(traced)} A caution stands: by an older book, it could be {names}."
}

fn progress_among_candidates(traced: Tracing) -> Text {
  match traced.verdict {
    :contradicted =>
      "No candidate fits all of that, so none is ruled out. Look again, or suspect the label."
    :settled(only) if traced.candidates.size == 1 => "The name leads only to *{binomial_of(only)}*."
    :settled(only) => "That settles it: only *{binomial_of(only)}* fits."
    :ambiguous(left) if not can_be_narrowed(fauna.history.concepts_of(left), traced.evidence) =>
      "Still ambiguous, and nothing else on the specimen can tell these {left.size} apart."
    :ambiguous(_) if traced.evidence.is_empty() =>
      "The label alone can’t say which. Where was the specimen caught, and what does it look like?"
    :ambiguous(left) => "Still ambiguous: {left.size} of the {traced.candidates.size} fit."
  }
}
