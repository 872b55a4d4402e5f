// A form that looks like the label on a specimen's pin.
import widgets/combobox { Combobox }
import ../fauna/fauna { binomials, fauna }
import ../place
import ../rules/suggestions { Offer, corrected, offers_for }
import ../rules/written_names { read_name }

const max_suggestions = 8

// The two fields, and the number of the drawer's row that they're for, if one is open.
data Fields { row: Text? = none, name: Text = "", date: Text = "" }

// A screen has at most one of these forms, and the open row's bar needs what's typed in it.
var typed = Fields {}

live entered = Fields {
  row: place.open_row?.pasted.number,
  name: place.written?.name else "",
  date: place.written?.date else "",
}

// What was typed for another row is no correction of this one.
pub live has_unsaved_correction = @typed.row is not none
  and @typed.row == @entered.row
  and (@typed.name.trim(), @typed.date.trim()) != (@entered.name, @entered.date)

pub fn save_correction() {
  if @has_unsaved_correction and not @typed.name.is_blank() { enter() }
}

// An open row takes the name at once, along with whatever date is typed.
pub fn take_suggestion(name: Str) {
  @typed.name = name
  save_correction()
}

fn enter() { place.enter_label(@typed.name.trim(), @typed.date.trim()) }

pub view LabelForm() {
  // Once the name is complete, the list would only cover the date's field.
  live offered: List<Offer> = if read_name(@typed.name, binomials) is none {
    offers_for(fauna.history, binomials, @typed.name, max_names: max_suggestions)
  } else {
    []
  }

  task follow_address {
    restart on @entered

    @typed = @entered
  }

  <form class="specimen-label" on.submit={enter()}>
    <label class="name">
      "Name on the label"
      <Combobox
        id="label-name"
        placeholder="Genus species"
        spellcheck="false"
        text={@typed.name}
        options={@offered}
        no_options=""
        on.input={@typed.name = value}
        on.pick={
          take_suggestion(corrected(@typed.name, value))
          Window.focus("label-date")
        }
      >
        view row(offer) { <OfferedName offer={offer}/> }
      </Combobox>
    </label>
    <label>
      "Date on the label"
      <input
        id="label-date"
        placeholder="Year, if any"
        autocomplete="off"
        value={edit @typed.date}
      />
    </label>
    <button class="primary" disabled={@typed.name.is_blank()}>
      if place.open_row is none { "Trace it" } else { "Correct it" }
    </button>
  </form>
}

pub view OfferedName(offer: Offer) {
  <i>{offer.binomial}</i>
  if offer.author is some(author) { " {author.label}" }
}
