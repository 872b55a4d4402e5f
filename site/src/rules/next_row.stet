// Finds the row that "Next to settle" opens.
import ./row_states { TracedRow }

// Returns the position of the next row after `open` that isn't Ready, wrapping around.
pub fn next_to_settle(traced_rows: [TracedRow], open: Int) -> Int? {
  require 0 <= open < traced_rows.size
  claim (result is none)
    == every at, traced_row in traced_rows { at == open or traced_row.state() == :ready }
  claim if result is some(next) {
    0 <= next < traced_rows.size
      and next != open
      and traced_rows[next].state() != :ready
      and every at, traced_row in traced_rows {
        if open < at < next or (next < open and (at > open or at < next)) {
          traced_row.state() == :ready
        }
      }
  }

  for at in open + 1..traced_rows.size {
    if traced_rows[at].state() != :ready { return at }
  }

  traced_rows[..open].find_where(traced_row => traced_row.state() != :ready)
}
