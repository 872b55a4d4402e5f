// Traces every name in the catalog by a slow, plain model. The proofs hold for any history, and
// this checks what feeds them: the catalog, its list of names and the present year.
import ../rules/features { Feature }
import ../rules/label { Label }
import ./fauna { binomial_of, concept_of, fauna }
import ./real_labels { trace_published }

const ids: List<Int> = List.filled_by(fauna.history.concepts.size, id => id)
const names: List<Text> = ids.map(binomial_of)

// Lists every way from a concept to one of today's species.
fn paths_from(id: Int) -> List<List<Int>> {
  children = ids.filter(child => concept_of(child).parents.has(id))
  if children.is_empty() { return [[id]] }
  children.flat_map(child => paths_from(child).map(path => [id] + path))
}

fn end_of(path: [Int]) -> Int { path[path.size - 1] }

fn in_order(some_ids: [Int]) -> List<Int> { Set.of(some_ids).keys().sorted() }

fn ends_with_all(path: [Int], clues: [Feature]) -> Bool {
  clues.all(clue => concept_of(end_of(path)).features.has(clue))
}

fn latest_start(paths: [List<Int>], end: Int) -> Int {
  years = paths.filter(path => end_of(path) == end).map(path => concept_of(path[0]).from)
  years.max() else panic("no path ends there")
}

pub data Trail {
  pinned: List<Int>,
  lit: List<Int>,
  pale: List<Int>,
  candidates: List<Int>,
  possible: List<Int>,
  // Each species that the caution names, with the year of its book.
  cautioned: List<(Int, Int)>,
}

pub fn plain_trail(
  name: Str,
  dated: Int?,
  clues: [Feature],
  allows_older_books: Bool = false,
) -> Trail {
  uses = ids.filter(id => names[id] == name)
  current = uses.filter(
    id => dated is some(year) and concept_of(id).from <= year <= (concept_of(id).until else 2027)
  )

  older =
    uses.filter(id => dated is some(year) and concept_of(id).until is some(end) and end < year)
  own = if current.is_empty() { uses } else { current }
  pinned = if allows_older_books { in_order(own + older) } else { own }
  paths = pinned.flat_map(id => paths_from(id))
  fitting = paths.filter(path => ends_with_all(path, clues))
  open = if fitting.is_empty() { paths } else { fitting }
  lit = in_order(open.flat_map(path => path))
  candidates = in_order(paths.map(path => end_of(path)))
  hidden = older
    .flat_map(id => paths_from(id))
    .filter(path => not candidates.has(end_of(path)) and ends_with_all(path, clues))
  Trail {
    pinned,
    lit,
    pale: in_order(paths.flat_map(path => path.filter(id => not lit.has(id)))),
    candidates,
    possible: in_order(open.map(path => end_of(path))),
    cautioned: in_order(hidden.map(path => end_of(path)))
      .map(end => (end, latest_start(hidden, end))),
  }
}

fn expect_plain_trail(name: Str, dated: Int?, clues: [Feature]) {
  date = if dated is some(year) { "{year}" } else { "" }
  for allows_older_books in [false, true] {
    written = Label { name, date, evidence: clues, allows_older_books }
    traced = trace_published(written)
    trail = Trail {
      pinned: traced.pins,
      lit: traced.lit,
      pale: traced.reached.filter(id => not traced.lit.has(id)),
      candidates: traced.candidates,
      possible: traced.possible(),
      cautioned: traced.cautions.map(lead => (lead.species, concept_of(lead.meaning).from)),
    }

    expect (written, trail) == (written, plain_trail(name, dated, clues, allows_older_books))
  }
}

test "every name is traced as the model does it, in the years around each of its revisions" {
  set_time_limit(2m)
  for id in ids {
    concept = concept_of(id)
    end = concept.until else 2026
    for year in [concept.from - 1, concept.from, concept.from + 1, end, end + 1] {
      expect_plain_trail(names[id], year, [])
    }
  }
}

test "every name is traced as the model does it, given any one feature of a candidate" {
  set_time_limit(2m)
  for name in Set.of(names) {
    rivals = plain_trail(name, none, []).candidates
    for clue in Set.of(rivals.flat_map(id => concept_of(id).features)) {
      expect_plain_trail(name, none, [clue])
    }
  }
}

test "every caution is narrowed as the model does it, given any one feature of its species" {
  set_time_limit(2m)
  var hiding = Set<Text>()
  for id in ids {
    for year in [concept_of(id).from + 1, 2027] {
      hidden = plain_trail(names[id], year, []).cautioned
      if not hidden.is_empty() { hiding.add(names[id]) }
      for clue in Set.of(hidden.flat_map(((species, _)) => concept_of(species).features)) {
        expect_plain_trail(names[id], year, [clue])
      }
    }
  }

  expect hiding.size == 149
}
