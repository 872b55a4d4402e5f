// A slow, plain model of the tally's rule. The tracer's line and its picture go by it too.
import ../rules/facets { listing }
import ../rules/features { Feature }
import ./fauna { binomial_of, concept_of, fauna }
import ./literature { Work }
import ./plain_trace { plain_trail }

// The catalog changes only in a monograph's year.
pub const years: List<Int> = Work.all.map(work => work.year) + [1947, 2027]

// Has the name that the catalog of a year gives each form that it knows of.
pub fn catalog_names(year: Int) -> Map<Int, Text> {
  var names = Map<Int, Text>()
  for id in listing(fauna.history, year, []) {
    is_shared = binomial_of(id) == "Noctivella obscura" and 1930 <= year <= 1956
    author = if is_shared { " {concept_of(id).name.citation()}" } else { "" }
    for form in concept_of(id).forms { names[form] = binomial_of(id) + author }
  }

  names
}

pub fn is_plainly_ready(name: Str, dated: Int?, clues: [Feature]) -> Bool {
  trail = plain_trail(name, dated, clues)
  [species] = trail.possible else return false
  trail.cautioned.is_empty() and clues.all(clue => concept_of(species).features.has(clue))
}

// Returns the forms that a specimen could be, of its possible and cautioned species together.
pub fn plain_forms(
  name: Str,
  dated: Int?,
  clues: [Feature],
  allows_older_books: Bool = false,
) -> List<Int> {
  trail = plain_trail(name, dated, clues, allows_older_books)
  species = trail.possible + trail.cautioned.map(((id, _)) => id)
  forms = species.flat_map(id => concept_of(id).forms)
  meant = plain_trail(name, dated, clues, allows_older_books: true).pinned
  lacking =
    fauna.history.concepts.filter(concept => clues.any(clue => not concept.features.has(clue)))
  left = forms.filter(
    form => meant.any(id => concept_of(id).forms.has(form))
      and not lacking.any(concept => concept.forms.has(form))
  )
  if left.is_empty() { forms } else { left }
}

// Of two namesakes, the older comes first.
pub fn plain_heading(forms: [Int], names: Map<Int, Text>) -> Text {
  var parts = Set.of(forms.filter_map(form => names.get(form)))
    .keys()
    .sorted_by(name => (first_name(name), name.contains("Marchetti")))
  if parts.is_empty() { return "Not yet described" }
  if forms.any(form => not names.has(form)) { parts.push("not yet described") }
  last = parts.pop() else panic("there's at least one part")
  if parts.is_empty() { last } else { "{parts.join(", ")} or {last}" }
}

pub fn first_name(heading: Str) -> Text { heading.cut(',').0.words().list()[..2].join(" ") }
