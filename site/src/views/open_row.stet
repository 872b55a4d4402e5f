// What the tracer adds while one of the drawer's rows is open in it.
import router
import ../cabinet
import ../fauna/findings { as_written }
import ../place
import ../rules/drawer { Row }
import ../rules/pasting { Pasted }
import ../rules/row_states { TracedRow }
import ./correction

pub view AsPasted(pasted: Pasted) {
  <p class="as-pasted">
    "Pasted as "
    <span>{as_written([pasted.name, pasted.date, pasted.locality])}</span>
    if pasted.has_unread_locality() { " " <span class="badge">"Locality unread"</span> }
  </p>
}

pub view MissingRow(number: Str) {
  <h1>"That specimen isn’t in the drawer"</h1>
  <p class="standfirst">
    "{number} was removed, or was added in another browser. "
    <a href={place.link_to(:drawer)}>"Back to the drawer"</a>
  </p>
}

// This stays in view, since the questions are far down the page.
pub view RowBar(row: Row) {
  var has_asked = false
  live next = cabinet.next_after(row.pasted.number)
  live is_unsaved = correction.is_unsaved(row)

  fn open_next() {
    correction.save(row)
    @has_asked = true
    if @next is some(number) { router.push(place.link_to_row(number)) }
  }

  state = TracedRow { row, traced: place.traced }.state()

  <footer class="row-bar">
    <p>
      <b>"{row.pasted.number}: {state.label}"</b> " "
      <small aria-live="polite" class.unsaved={@is_unsaved}>
        if @is_unsaved {
          "Your correction isn’t saved yet."
        } else {
          "Changes are saved to this row."
        }
      </small>
    </p>
    <span role="status">
      if @has_asked and @next is none { "There’s no other row to settle." }
    </span>
    <a href={place.link_to(:drawer)} on.click={correction.save(row)}>"Back to the drawer"</a>
    <button on.click={open_next()}>"Next to settle"</button>
  </footer>
}
