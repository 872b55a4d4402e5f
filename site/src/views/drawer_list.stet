// The drawer's rows, each with what the tracer makes of it.
import fields
import icons { Icon }
import extra/data_table { DataTable, Query }
import widgets/dialog
import ../cabinet
import ../fauna/fauna { binomial_of, fauna }
import ../fauna/findings { as_written, evidence_in_words }
import ../fauna/stories { in_words }
import ../place
import ../rules/row_states { State, TracedRow, in_state }

// A row as the table sorts and searches it.
data Line {
  number: Text,
  name: Text,
  date: Text,
  locality: Text,
  is_unread: Bool,
  correction: Text,
  evidence: Text,
  allows_older_books: Bool,
  possible: Text,
  cautioned: Text,
  state: State,
  questions: Text,
}

Line is fields.Fields

fn line_for(traced_row: TracedRow) -> Line {
  (pasted, label) = (traced_row.row.pasted, traced_row.row.label)
  is_corrected = label.name != pasted.name or label.date != pasted.date
  Line {
    number: pasted.number,
    name: pasted.name,
    date: pasted.date,
    locality: pasted.locality,
    is_unread: pasted.has_unread_locality(),
    correction: if is_corrected { as_written([label.name, label.date]) } else { "" },
    evidence: evidence_in_words(label.evidence),
    allows_older_books: label.allows_older_books,
    possible: traced_row.possible().map(binomial_of).join(", "),
    cautioned: traced_row.cautioned().map(binomial_of).join(", "),
    state: traced_row.state(),
    questions: in_words(
      traced_row.questions(fauna.history).map(facet => facet.label.lower_ascii())
    ),
  }
}

// These outlive the view, so that the curator keeps her place while she settles a row.
var listed_state: State? = none
var query = Query {}
live column_choices = data_table.column_choices()

fn rows_in(state: State?) -> List<TracedRow> {
  in_state(cabinet.traced_rows, state else return cabinet.traced_rows)
}

fn list_only(state: State?) {
  @listed_state = state
  @query = @query.with_page(1)
}

action ask_to_empty() {
  skip if running

  is_sure = await dialog.confirm(
    "Empty the drawer?",
    detail: "Every row goes, with its evidence and corrections. This can’t be undone.",
    accept: "Empty it",
    is_destructive: true,
  )
  if not is_sure { return }
  cabinet.empty()
  (@listed_state, @query) = (none, Query {})
}

pub view DrawerList() {
  live lines = rows_in(@listed_state).map(line_for)
  live columns = [
    data_table.column("number", "Number", cell_class: "wrap"),
    data_table.column("name", "Written", cell_class: "wrap", also_shows: [
      "date", "locality", "correction",
    ]),
    data_table.column("evidence", "Evidence", cell_class: "wrap"),
    data_table.column("possible", "Possible species", cell_class: "wrap"),
    data_table.column("cautioned", "Cautioned", cell_class: "wrap"),
    data_table.column("state", "State", cell_class: "wrap", searchable: false),
    data_table.actions_column("Remove"),
  ]
  live table = data_table.table(
    @lines,
    line => line.number,
    @columns,
    @query,
    choices: @column_choices,
    on.query: @query = value,
  )

  <section class="graphic" aria-label="The list" tabindex="-1">
    <div class="states" role="group" aria-label="State to list">
      <StateButton state={none}/>
      for state in State.all { <StateButton state={state}/> }
    </div>
    <DataTable table={@table} label="Specimens" empty="No row is in that state.">
      view buttons() {
        <button class="ghost" on.click={ask_to_empty()}>"Empty the drawer"</button>
      }
      view cell(line, field) {
        match field {
          "number" => <a
            class="specimen-number row-link"
            href={place.link_to_row(line.number)}
            aria-label="Open {line.number}"
          >
            {line.number}
          </a>
          "name" => <Written line={line}/>
          "evidence" => <div>
            {line.evidence}
            if line.allows_older_books { " " <small>"Older books allowed for"</small> }
          </div>
          "possible" => <i>{line.possible}</i>
          "cautioned" => <i>{line.cautioned}</i>
          "state" => <Standing line={line}/>
          "actions" => <button
            class="icon ghost"
            aria-label="Remove {line.number}"
            on.click={cabinet.remove(line.number)}
          >
            <Icon name={icons.trash}/>
          </button>
          else => "{@table.cell_text(line, field)}"
        }
      }
    </DataTable>
  </section>
}

view StateButton(state: State?) {
  <button aria-pressed={@listed_state == state} on.click={list_only(state)}>
    "{state?.label else "All"} " <b>{rows_in(state).size.with_commas()}</b>
  </button>
}

view Written(line: Line) {
  <div>
    <span class="written">{line.name}</span>
    " "
    <small>
      {as_written([line.date, line.locality])}
      if line.is_unread { " " <span class="badge">"Locality unread"</span> }
    </small>
    if line.correction != "" { " " <small>"Traced as {line.correction}"</small> }
  </div>
}

view Standing(line: Line) {
  <div>
    <b class="state state-{line.state.name}">{line.state.label}</b>
    if line.state == :ambiguous {
      " "
      <small>
        if line.questions == "" {
          "No question tells them apart."
        } else {
          "Check {line.questions}."
        }
      </small>
    }
  </div>
}
