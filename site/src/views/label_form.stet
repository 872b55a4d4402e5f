// A form that looks like the label on a specimen's pin.
import widgets/combobox { Combobox }
import ../fauna/fauna { binomials }
import ../place
import ../rules/label { corrected, read_name, suggestions }

const max_suggestions = 8

pub view LabelForm() {
  live entered_name = place.written?.name else ""
  live entered_date = place.written?.date else ""
  var name = ""
  var date = ""

  // Once the name is complete, the list would only cover the date's field.
  live offered: List<Text> = if read_name(@name, binomials) is none {
    suggestions(@name, binomials).first_items(max_suggestions)
  } else {
    []
  }

  task follow_address {
    restart on @entered_name, @entered_date, place.open_number

    (@name, @date) = (@entered_name, @entered_date)
  }

  fn enter() { place.enter_label(@name.trim(), @date.trim()) }

  <form class="specimen-label" on.submit={enter()}>
    <label class="name">
      "Name on the label"
      <Combobox
        id="label-name"
        placeholder="Genus species"
        spellcheck="false"
        text={@name}
        options={@offered}
        no_options=""
        on.input={@name = value}
        on.pick={
          @name = corrected(@name, value)
          if place.open_row is not none { enter() }
          Window.focus("label-date")
        }
      >
        view row(binomial) { <i>{binomial}</i> }
      </Combobox>
    </label>
    <label>
      "Date on the label"
      <input id="label-date" placeholder="Year, if any" autocomplete="off" value={edit @date}/>
    </label>
    <button class="primary" disabled={@name.is_blank()}>
      if place.open_row is none { "Trace it" } else { "Correct it" }
    </button>
  </form>
}
