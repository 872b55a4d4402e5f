// A preview of the slips to pin under the Ready specimens. On paper, they're all that shows.
import ../cabinet
import ../fauna/fauna { concept_of }
import ../place
import ../rules/slips { slips }

pub view SlipSheet() {
  live printed = slips(cabinet.traced_rows)
  live skipped = cabinet.drawer.rows.size - @printed.size

  <title>"Slips · Beetle Names Through Time"</title>
  <header>
    <p class="kicker">"Print slips"</p>
    <h1>{@printed.size.with_noun("slip", "slips")}</h1>
    <p class="standfirst">
      "Each Ready row gets a slip. {@skipped.with_noun("row", "rows")} got none."
    </p>
    <div class="row">
      <button class="primary" disabled={@printed.is_empty()} on.click={Window.print()}>
        "Print"
      </button>
      <a href={place.link_to(:drawer)}>"Back to the drawer"</a>
    </div>
  </header>
  <ul class="slips">
    for slip in @printed key slip.number {
      name = concept_of(slip.species).name
      <li>
        <b>{slip.number}</b>
        <i>{name.binomial()}</i>
        <span>{name.citation()}</span>
        <small>"Labeled {slip.pasted_name}"</small>
      </li>
    }
  </ul>
}
