// A form that looks like the label on a specimen's pin.
import widgets/combobox { Combobox }
import ../fauna/fauna { binomials }
import ../fauna/findings { offers_for }
import ../place
import ../rules/label { Offer, corrected, read_name }

const max_suggestions = 8

pub view LabelForm() {
  live entered_name = place.written?.name else ""
  live entered_date = place.written?.date else ""
  var name = ""
  var date = ""

  // Once the name is complete, the list would only cover the date's field.
  live offered: List<Offer> = if read_name(@name, binomials) is none {
    offers_for(@name, max_names: max_suggestions)
  } else {
    []
  }

  task follow_address {
    restart on @entered_name, @entered_date, place.open_number

    (@name, @date) = (@entered_name, @entered_date)
  }

  fn enter() { place.enter_label(@name.trim(), @date.trim()) }

  <form class="specimen-label" on.submit={enter()}>
    <label class="name">
      "Name on the label"
      <Combobox
        id="label-name"
        placeholder="Genus species"
        spellcheck="false"
        text={@name}
        options={@offered}
        no_options=""
        on.input={@name = value}
        on.pick={
          @name = corrected(@name, value)
          if place.open_row is not none { enter() }
          Window.focus("label-date")
        }
      >
        view row(offer) { <OfferedName offer={offer}/> }
      </Combobox>
    </label>
    <label>
      "Date on the label"
      <input id="label-date" placeholder="Year, if any" autocomplete="off" value={edit @date}/>
    </label>
    <button class="primary" disabled={@name.is_blank()}>
      if place.open_row is none { "Trace it" } else { "Correct it" }
    </button>
  </form>
}

pub view OfferedName(offer: Offer) {
  <i>{offer.binomial}</i>
  if offer.author is some(author) { " {author.label}" }
}
