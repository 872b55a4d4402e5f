// The curator's drawer, which is kept in this browser.
import storage
import ./fauna/fauna { binomials, fauna }
import ./fauna/literature { present_year }
import ./rules/drawer { Change, Drawer, Refusal }
import ./rules/survey { next_to_settle, trace_rows }

// This area outlasts a crash of the browser, and the drawer has no other copy.
live saved = storage.slot("drawer", Drawer(), area: :unsent)

pub live drawer = @saved.value
pub live traced_rows = trace_rows(fauna.history, binomials, present_year, @drawer.rows)

pub fn add_lines(text: Str) -> List<Refusal> { @saved.change(it => it.add_lines(text)) }

pub fn remove(number: Str) { @saved.change(it => it.remove(number)) }

pub fn empty() { @saved.set(Drawer()) }

pub fn change_row(number: Str, change: Change) { @saved.change(it => it.change(number, change)) }

// Returns the number of the next row to settle after this one, unless there's no other.
pub fn next_after(number: Str) -> Text? {
  at = try next_to_settle(@traced_rows, try @drawer.find(number))
  @drawer.rows[at].pasted.number
}
