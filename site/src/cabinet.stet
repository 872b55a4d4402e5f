// The curator's drawer, which is kept in this browser.
import storage
import ./fauna/traced_drawer { TracedDrawer, trace_rows }
import ./rules/drawer { Drawer, Refusal }
import ./rules/label { LabelChange }
import ./rules/next_row { next_to_settle }

// This area outlasts a crash of the browser, and the drawer has no other copy.
live saved = storage.slot("drawer", Drawer(), area: :unsent)

var earlier = TracedDrawer()
live current = trace_rows(@drawer.rows, earlier: @earlier)

pub live drawer = @saved.value
pub live is_unreadable = @saved.is_unreadable
pub live traced_rows = @current.rows

// Each change keeps the tracings from before it, which saves time and alters no answer.
fn edit_drawer<T: Owned>(step: fn(edit Drawer) -> T) -> T {
  @earlier = @current
  @saved.change(it => step(edit it))
}

pub fn add_lines(text: Str) -> List<Refusal> { edit_drawer(it => it.add_lines(text)) }

pub fn remove(number: Str) { edit_drawer(it => it.remove(number)) }

pub fn change_row(number: Str, change: LabelChange) { edit_drawer(it => it.change(number, change)) }

pub fn empty() { @saved.set(Drawer()) }

// Returns the number of the next row to settle after this one, unless there's no other.
pub fn next_after(number: Str) -> Text? {
  at = try next_to_settle(@traced_rows, try @drawer.find(number))
  @drawer.rows[at].pasted.number
}
