// The proofs begin at a row's label. This begins at the pasted line, and goes by the plain model.
import ../rules/drawer { Drawer }
import ../rules/features { Feature, Region }
import ../rules/row_states { State }
import ../rules/tally { ready_specimens, tally }
import ./fauna { binomial_of, binomials, concept_of, fauna }
import ./plain_trace { Trail, plain_trail }

fn plain_state(trail: Trail, clues: [Feature]) -> State {
  if trail.possible.any(id => clues.any(clue => not concept_of(id).features.has(clue))) {
    return :misfit
  }

  if trail.possible.size > 1 { return :ambiguous }
  if trail.cautioned.is_empty() { :ready } else { :caution }
}

fn region_for(at: Int) -> Region? { Region.all.get(at % (2 * Region.all.size)) }

test "a drawer of every name has the plain model's states and species, and its tally is in order" {
  set_time_limit(2m)
  year = each(1925, 1960, 2000)
  var drawer = Drawer()
  for at, name in binomials {
    expect drawer.add_lines("{at}|{name}|{year}|{region_for(at)?.label else "Unknown"}").is_empty()
  }

  traced_rows = trace_rows(drawer.rows).rows
  var ready = Set<Text>()
  for at, traced_row in traced_rows {
    clues: List<Feature> = if region_for(at) is some(region) { [:region(region)] } else { [] }
    trail = plain_trail(binomials[at], year, clues)
    expect (at, traced_row.state()) == (at, plain_state(trail, clues))
    expect traced_row.possible() == trail.possible
    expect traced_row.cautioned() == trail.cautioned.map(((species, _)) => species)
    if plain_state(trail, clues) == :ready { ready.add(binomial_of(trail.possible[0])) }
  }

  expect Set.of(traced_rows.map(traced_row => traced_row.state())).size == 4
  entries = tally(fauna.history, ready_specimens(fauna.history, traced_rows), 2027)
  expect entries.map(entry => entry.filing.species.map(binomial_of).join(" or "))
    == ready.keys().sorted()
}
