// What the tracer adds while one of the drawer's rows is open in it.
import ../fauna/findings { as_written }
import ../place
import ../rules/drawer { Row }
import ../rules/pasting { Pasted }
import ../rules/survey { TracedRow }

pub view AsPasted(pasted: Pasted) {
  <p class="as-pasted">
    "Pasted as "
    <span>{as_written([pasted.name, pasted.date, pasted.locality])}</span>
    if pasted.has_unread_locality() { " " <span class="badge">"Locality unread"</span> }
  </p>
}

pub view MissingRow(number: Str) {
  <h1>"That specimen isn’t in the drawer"</h1>
  <p class="standfirst">
    "{number} was removed, or was added in another browser. "
    <a href={place.link_to(:drawer)}>"Back to the drawer"</a>
  </p>
}

// This stays in view, since the questions are far down the page.
pub view RowBar(row: Row) {
  state = TracedRow { row, traced: place.traced }.state()

  <footer class="row-bar">
    <p>
      <b>"{row.pasted.number}: {state.label}"</b> " "
      <small>"Changes are saved to this row."</small>
    </p>
    <a href={place.link_to(:drawer)}>"Back to the drawer"</a>
  </footer>
}
