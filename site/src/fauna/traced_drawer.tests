// The proofs begin at a row's label. This begins at the pasted line, and goes by the plain model.
import ../rules/features { Feature }
import ../rules/row_states { State }
import ../rules/tally { ready_specimens, tally }
import ./fauna { binomial_of, concept_of, fauna }
import ./plain_trace { Trail, plain_trail }
import ./real_labels { paste_and_trace, placed_names }

fn plain_state(trail: Trail, clues: [Feature]) -> State {
  if trail.possible.any(id => clues.any(clue => not concept_of(id).features.has(clue))) {
    return :misfit
  }

  if trail.possible.size > 1 { return :ambiguous }
  if trail.cautioned.is_empty() { :ready } else { :caution }
}

test "a drawer of every name has the plain model's states and species, and its tally is in order" {
  set_time_limit(2m)
  year = each(1925, 1960, 2000)
  names = placed_names()
  var lines = List<Text>()
  for at, placed in names {
    lines.push("{at}|{placed.name}|{year}|{placed.region?.label else "Unknown"}")
  }

  traced_rows = paste_and_trace(lines)
  var ready = Set<Text>()
  for at, traced_row in traced_rows {
    clues = names[at].clues()
    trail = plain_trail(names[at].name, year, clues)
    expect (at, traced_row.state()) == (at, plain_state(trail, clues))
    expect traced_row.possible() == trail.possible
    expect traced_row.cautioned() == trail.cautioned.map(((species, _)) => species)
    if plain_state(trail, clues) == :ready { ready.add(binomial_of(trail.possible[0])) }
  }

  expect Set.of(traced_rows.map(traced_row => traced_row.state())).size == 4
  entries = tally(fauna.history, ready_specimens(fauna.history, traced_rows), 2027)
  expect entries.map(entry => entry.filing.species.map(binomial_of).join(" or "))
    == ready.keys().sorted()
}
