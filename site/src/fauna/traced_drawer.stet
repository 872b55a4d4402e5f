// Traces a whole drawer. A thousand rows take about half a second, so after a change only the
// labels that are new are traced.
import ../rules/drawer { Row }
import ../rules/survey { TracedRow }
import ./findings { trace_label }

pub type TracedDrawer { pub readonly entries: List<TracedRow> = [] }
  // Each row has just what the tracer gives for its label, evidence and setting.
  claim every entry in @entries { entry.traced == trace_label(entry.row.label) }

pub fn TracedDrawer.new() -> TracedDrawer { TracedDrawer {} }

pub fn trace_rows(rows: [Row], earlier: TracedDrawer = TracedDrawer()) -> TracedDrawer {
  claim result.entries.map(entry => entry.row) == rows

  known = Map.of(earlier.entries, entry => (entry.row.label, entry.traced))
  TracedDrawer {
    entries: rows.map(row => TracedRow {
      row,
      traced: known.get(row.label) else trace_label(row.label),
    }),
  }
}
