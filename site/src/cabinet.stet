// The curator's drawer, which is kept in this browser.
import storage
import ./fauna/traced_drawer { TracedDrawer, trace_rows }
import ./rules/drawer { Drawer, LabelChange, Refusal }
import ./rules/next_row { next_to_settle }

// This area outlasts a crash of the browser, and the drawer has no other copy.
live saved = storage.slot("drawer", Drawer(), area: :unsent)

// Each change keeps the tracings from before it, which saves time and alters no answer.
var earlier = TracedDrawer()
live current = trace_rows(@drawer.rows, earlier: @earlier)

pub live drawer = @saved.value
pub live is_unreadable = @saved.is_unreadable
pub live traced_rows = @current.rows

pub fn add_lines(text: Str) -> List<Refusal> {
  @earlier = @current
  @saved.change(it => it.add_lines(text))
}

pub fn remove(number: Str) {
  @earlier = @current
  @saved.change(it => it.remove(number))
}

pub fn empty() { @saved.set(Drawer()) }

pub fn change_row(number: Str, change: LabelChange) {
  @earlier = @current
  @saved.change(it => it.change(number, change))
}

// Returns the number of the next row to settle after this one, unless there's no other.
pub fn next_after(number: Str) -> Text? {
  at = try next_to_settle(@traced_rows, try @drawer.find(number))
  @drawer.rows[at].pasted.number
}
