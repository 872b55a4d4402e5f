// The state that the screens share, which is in the page's address. The exception is the label of
// an open row, which is read from the drawer and saved there, so that Back can't bring up an old
// one.
import router
import ./address { Address, Screen }
import ./cabinet
import ./drawing/ribbons { family_of }
import ./fauna/fauna { concept_of, fauna, holders_of, trace_label }
import ./fauna/literature { present_year }
import ./rules/drawer { Row }
import ./rules/features { Feature }
import ./rules/label { Label, LabelChange }

// Where the label on the screen comes from, and so where a change to it goes.
pub type LabelSource =
  | address
  | row(Row)
  // The address names a row that isn't in the drawer, so there's no label.
  | missing_row(number: Text)

pub live here = Address.of_link(router.url)
pub live year = @here.year
pub live filters = @here.filters
pub live source = source_for(@here)

pub live written: Label? = match @source {
  :address => @here.written
  :row(row) => row.label
  :missing_row(_) => none
}

pub live traced = if @written is some(written) { trace_label(written) } else { none }

// Only the tracer opens a row, which then wins over any label in the address.
fn source_for(address: Address) -> LabelSource {
  if address.screen != :tracer { return :address }
  number = address.row else return :address
  :row(cabinet.drawer.row(number) else return :missing_row(number))
}

// A whole drag of the slider is one step for the Back button.
pub fn show_year(new_year: Int) { router.step(@here.link_to_year(new_year), name: "year") }

pub fn set_filters(chosen: [Feature]) { router.step(Address { ..@here, filters: chosen }.href()) }

// Begins on another specimen, and so changes no row. Its label is traced where it was entered, if
// the chart on that page has its ribbons.
pub fn enter_label(name: Str, date: Str) {
  entered = Label { name, date }
  if is_on_this_chart(entered) {
    router.step(Address { ..@here, written: entered }.href())
  } else {
    router.push(link_to_label(name, date))
  }
}

pub fn change_label(change: LabelChange) {
  match @source {
    :address => router.step(Address { ..@here, written: @written?.changed(change) }.href())
    :row(row) => cabinet.change_row(row.pasted.number, change)
    :missing_row(_) => {}
  }
}

pub fn remove_label() { router.step(Address { ..@here, written: none }.href()) }

fn is_on_this_chart(entered: Label) -> Bool {
  :species(form) = @here.screen else return false
  found = trace_label(entered) else return false
  family = family_of(fauna.history, holders_of(form))
  found.pins.all(id => family.has(id))
}

pub fn link_to_label(name: Str, date: Str) -> Href {
  Address { screen: :tracer, year: @year, filters: @filters, written: Label { name, date } }.href()
}

pub fn link_to_row(number: Str) -> Href {
  Address { screen: :tracer, year: @year, filters: @filters, row: number }.href()
}

// A link keeps the year and the filters.
pub fn link_to(screen: Screen) -> Href { Address { screen, year: @year, filters: @filters }.href() }

// If the concept isn't accepted in the chosen year, the link goes to a year when it is.
pub fn link_to_species(id: Int) -> Href {
  concept = concept_of(id)
  address = Address { screen: :species(fauna.name_bearers[id]), year: @year, filters: @filters }
  if concept.is_accepted_in(@year) { return address.href() }
  address.in_year(if concept.until is none { present_year } else { concept.from }).href()
}
