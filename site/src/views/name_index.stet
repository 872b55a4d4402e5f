import extra/data_table { DataTable, Query }
import ../fauna/synonymy { index_in }
import ../place
import ./prose { Prose }

// These outlive the view, so that the curator keeps her place while she traces a name.
var query = Query {}
live column_choices = data_table.column_choices()

pub view NameIndex() {
  live index = index_in(place.year)
  live columns = [
    data_table.column("name", "Name"),
    data_table.column("author", "Author"),
    data_table.column("since", "First used"),
    data_table.column("standing", "In {place.year}"),
    data_table.column("candidates", "Today, an undated label could be"),
  ]
  live table = data_table.table(
    @index,
    indexed => indexed.name,
    @columns,
    @query,
    default_sort: "name",
    choices: @column_choices,
    on.query: @query = value,
  )

  <title>"Index of names · Beetle Names Through Time"</title>
  <header>
    <p class="kicker">"Index of names"</p>
    <h1>"All {@index.size} names, and what became of them"</h1>
  </header>
  <DataTable table={@table} label="Names">
    view cell(indexed, field) {
      match field {
        "name" => <a class="row-link" href={place.link_to_label(indexed.name, "")}>
          <i>{indexed.name}</i>
        </a>
        "since" => "{indexed.since}"
        "standing" => <span><Prose text={indexed.standing}/></span>
        "candidates" => <i class="candidates">{indexed.candidates}</i>
        else => "{@table.cell_text(indexed, field)}"
      }
    }
  </DataTable>
}
