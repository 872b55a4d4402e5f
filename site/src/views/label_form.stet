// A form that looks like the label on a specimen's pin.
import widgets/combobox { Combobox }
import ../fauna/fauna { binomials, fauna }
import ../place
import ../rules/label { Label }
import ../rules/suggestions { Offer, corrected, offers_for }
import ../rules/written_names { read_name }

const max_suggestions = 8

// What's in the two fields.
pub data Draft { name: Text = "", date: Text = "" }

pub fn Draft.of(written: read Label?) -> Draft {
  Draft { name: written?.name else "", date: written?.date else "" }
}

pub fn Draft.trimmed(self) -> Draft { Draft { name: @name.trim(), date: @date.trim() } }

pub fn Draft.enter(self) { place.enter_label(@name.trim(), @date.trim()) }

// This enters a new specimen's label, on a screen that never has a row open.
pub view LabelForm() {
  live entered = Draft.of(place.written)
  var draft = @entered

  task follow_address {
    restart on @entered

    @draft = @entered
  }

  <LabelFields
    draft={edit @draft}
    button="Trace it"
    on.pick={@draft.name = value}
    on.enter={@draft.enter()}
  />
}

// on.pick is sent the name that a suggestion would put in place of the typed one.
pub view LabelFields(edit draft: Draft, button: Str, on.pick: Text, on.enter) {
  // This is apart from the draft so that typing the date doesn't search for suggestions again.
  live name = @draft.name

  // Once the name is complete, the list would only cover the date's field.
  live offered: List<Offer> = if read_name(@name, binomials) is none {
    offers_for(fauna.history, binomials, @name, max_names: max_suggestions)
  } else {
    []
  }

  <form class="specimen-label" on.submit={on.enter()}>
    <label class="name">
      "Name on the label"
      <Combobox
        id="label-name"
        placeholder="Genus species"
        spellcheck="false"
        text={@name}
        options={@offered}
        no_options=""
        on.input={@draft.name = value}
        on.pick={
          on.pick(corrected(@draft.name, value))
          Window.focus("label-date")
        }
      >
        view row(offer) { <OfferedName offer={offer}/> }
      </Combobox>
    </label>
    <label>
      "Date on the label"
      <input
        id="label-date"
        placeholder="Year, if any"
        autocomplete="off"
        value={edit @draft.date}
      />
    </label>
    <button class="primary" disabled={@name.is_blank()}>{button}</button>
  </form>
}

pub view OfferedName(offer: Offer) {
  <i>{offer.binomial}</i>
  if offer.author is some(author) { " {author.label}" }
}
