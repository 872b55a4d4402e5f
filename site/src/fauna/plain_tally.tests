// Tallies large drawers by the real catalog, from the pasted line to the words of each heading. The
// tracer's picture, and its line on where a specimen would have been filed, go by the same model.
import ../rules/facets { listing }
import ../rules/features { Feature, features_of }
import ../rules/label { Label }
import ../rules/tally { ready_specimens, tally }
import ./fauna { binomial_of, concept_of, fauna }
import ./findings { filed_under, filing_line }
import ./literature { Work }
import ./pictures { pictured_traits }
import ./plain_trace { plain_trail }
import ./real_labels {
  Dating, all_clues, every_dating, paste_and_trace, placed_names, real_specimens, trace_published,
}

// The catalog changes only in a monograph's year.
const years: List<Int> = Work.all.map(work => work.year) + [1947, 2027]

// For each of those years, this returns each entry's heading and numbers.
fn tallies(lines: [Text]) -> List<List<(Text, List<Text>)>> {
  specimens = ready_specimens(fauna.history, paste_and_trace(lines))
  years.map(
    year => tally(fauna.history, specimens, year)
      .map(entry => (filed_under(entry.filing, year).replace("*", ""), entry.numbers))
  )
}

// Has the name that the catalog of a year gives each form that it knows of.
fn catalog_names(year: Int) -> Map<Int, Text> {
  var names = Map<Int, Text>()
  for id in listing(fauna.history, year, []) {
    is_shared = binomial_of(id) == "Noctivella obscura" and 1930 <= year <= 1956
    author = if is_shared { " {concept_of(id).name.citation()}" } else { "" }
    for form in concept_of(id).forms { names[form] = binomial_of(id) + author }
  }

  names
}

fn is_plainly_ready(name: Str, dated: Int?, clues: [Feature]) -> Bool {
  trail = plain_trail(name, dated, clues)
  [species] = trail.possible else return false
  trail.cautioned.is_empty() and clues.all(clue => concept_of(species).features.has(clue))
}

// Returns the forms that a specimen could be, of its possible and cautioned species together.
fn plain_forms(
  name: Str,
  dated: Int?,
  clues: [Feature],
  allows_older_books: Bool = false,
) -> List<Int> {
  trail = plain_trail(name, dated, clues, allows_older_books)
  species = trail.possible + trail.cautioned.map(((id, _)) => id)
  forms = species.flat_map(id => concept_of(id).forms)
  meant = plain_trail(name, dated, clues, allows_older_books: true).pinned
  lacking =
    fauna.history.concepts.filter(concept => clues.any(clue => not concept.features.has(clue)))
  left = forms.filter(
    form => meant.any(id => concept_of(id).forms.has(form))
      and not lacking.any(concept => concept.forms.has(form))
  )
  if left.is_empty() { forms } else { left }
}

// Of two namesakes, the older comes first.
fn plain_heading(forms: [Int], names: Map<Int, Text>) -> Text {
  var parts = Set.of(forms.filter_map(form => names.get(form)))
    .keys()
    .sorted_by(name => (first_name(name), name.contains("Marchetti")))
  if parts.is_empty() { return "Not yet described" }
  if forms.any(form => not names.has(form)) { parts.push("not yet described") }
  last = parts.pop() else panic("there's at least one part")
  if parts.is_empty() { last } else { "{parts.join(", ")} or {last}" }
}

fn first_name(heading: Str) -> Text { heading.cut(',').0.words().list()[..2].join(" ") }

test "a drawer of every name is tallied as the plain model does it, by every book" {
  set_time_limit(2m)
  dated = each(1925, 1960, 2027)
  var lines = List<Text>(), ready = List<(Text, List<Int>)>()
  for at, placed in placed_names() {
    (name, clues) = (placed.name, placed.clues())
    lines.push("{at}|{name}|{dated}|{placed.region?.label else ""}")
    if is_plainly_ready(name, dated, clues) {
      ready.push(("{at}", plain_forms(name, dated, clues)))
    }
  }

  for at, entries in tallies(lines) {
    names = catalog_names(years[at])
    var wanted = Map<Text, List<Text>>()
    for (number, forms) in ready {
      wanted.get_or_insert(plain_heading(forms, names), []).push(number)
    }

    expect entries.sorted() == wanted.map((heading, numbers) => (heading, numbers)).sorted()
    expect entries.flat_map(entry => entry.1).sorted() == ready.map(row => row.0).sorted()
    order = entries.map(((heading, _)) => (heading == "Not yet described", first_name(heading)))
    expect order == order.sorted()
  }
}

test "no real specimen is sent only to trays that aren't its own, whichever book named it" {
  set_time_limit(2m)
  (dating, has_locality) = (each(Dating.by_its_book, Dating.in_year(2027)), each(false, true))
  var lines = List<Text>(), truth = Map<Text, Int>()
  for at, (form, written) in real_specimens(dating, 0) {
    locality = if has_locality { fauna.forms[form].regions[0].label } else { "" }
    lines.push("{at}|{written.name}|{written.date}|{locality}")
    truth["{at}"] = form
  }

  for at, entries in tallies(lines) {
    names = catalog_names(years[at])
    expect entries.sum(entry => entry.1.size) > 300
    for (heading, numbers) in entries {
      for number in numbers {
        tray = names.get(truth[number]) else "Not yet described"
        expect heading.lower_ascii().contains(tray.lower_ascii())
      }
    }
  }
}

const names_by_year: List<Map<Int, Text>> = years.map(year => catalog_names(year))

// For each year, this returns the tracer's line without its italics.
fn tracers_lines(written: Label) -> List<Text> {
  traced = trace_published(written)
  years.map(year => filing_line(traced, year).replace("*", ""))
}

fn plain_line(forms: [Int], at: Int) -> Text {
  match plain_heading(forms, names_by_year[at]) {
    "Not yet described" => "In {years[at]}, it was not yet described."
    heading => "In {years[at]}, it would have been filed under {heading}."
  }
}

test "the tracer files every name as the plain model does, whatever its verdict, by every book" {
  set_time_limit(2m)
  dated = each(some(1925), some(1960), some(2027), none)
  date = if dated is some(year) { "{year}" } else { "" }
  for placed in placed_names() {
    (name, clues) = (placed.name, placed.clues())
    for allows_older_books in [false, true] {
      forms = plain_forms(name, dated, clues, allows_older_books)
      written = Label { name, date, evidence: clues, allows_older_books }
      for year, line in tracers_lines(written) {
        expect (written, line) == (written, plain_line(forms, year))
      }
    }
  }
}

test "the tracer's line has every real specimen's own tray, whichever book named it" {
  set_time_limit(2m)
  for (form, written) in real_specimens(each(every_dating), each(0, 1, 6, all_clues)) {
    for at, line in tracers_lines(written) {
      tray = names_by_year[at].get(form) else "not yet described"
      expect line.contains(tray)
    }
  }
}

test "a settled specimen is pictured in a form that it could be, with every trait that was given" {
  set_time_limit(2m)
  for (form, written) in real_specimens(each(every_dating), each(0, 1, 2, all_clues)) {
    traced = trace_published(written)
    :settled(id) = traced.verdict else continue

    // Its true species may be one that the caution names, which has no picture.
    if not concept_of(id).forms.has(form) { continue }
    looks = plain_forms(written.name, written.date.to_int(), written.evidence)
      .filter(other => concept_of(id).forms.has(other))
      .map(other => fauna.forms[other].traits)
    pictured = pictured_traits(traced, id)
    expect looks.has(pictured)
    expect written.evidence.all(clue => clue is :region(_) or features_of(pictured).has(clue))
  }
}
