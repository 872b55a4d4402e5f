// Traces a whole drawer. A thousand rows take about half a second, so after a change only the
// labels that are new are traced.
import ../rules/drawer { Row }
import ../rules/row_states { TracedRow }
import ./fauna { trace_label }

pub type TracedDrawer { pub readonly rows: List<TracedRow> = [] }
  // Each row has just what the tracer gives for its label, evidence and setting.
  claim every traced_row in @rows { traced_row.traced == trace_label(traced_row.row.label) }

pub fn TracedDrawer.new() -> TracedDrawer { TracedDrawer {} }

pub fn trace_rows(rows: [Row], earlier: TracedDrawer = TracedDrawer()) -> TracedDrawer {
  claim result.rows.map(traced_row => traced_row.row) == rows

  known = Map.of(earlier.rows, traced_row => (traced_row.row.label, traced_row.traced))
  TracedDrawer {
    rows: rows.map(row => TracedRow {
      row,
      traced: known.get(row.label) else trace_label(row.label),
    }),
  }
}
