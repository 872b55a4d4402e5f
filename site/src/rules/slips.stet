// A slip is pinned under a Ready specimen, and gives its name today.
import ./row_states { TracedRow, in_state }

pub data Slip { number: Text, species: Int, pasted_name: Text }

pub fn slips(traced_rows: [TracedRow]) -> List<Slip> {
  claim result.size == in_state(traced_rows, :ready).size
  claim every slip: Slip {
    result.has(slip) == any traced_row in traced_rows {
      traced_row.species() == slip.species
        and traced_row.row.pasted.number == slip.number
        and traced_row.row.pasted.name == slip.pasted_name
    }
  }

  traced_rows.filter_map(slip_for)
}

fn slip_for(traced_row: TracedRow) -> Slip? {
  pasted = traced_row.row.pasted
  Slip { number: pasted.number, species: try traced_row.species(), pasted_name: pasted.name }
}
