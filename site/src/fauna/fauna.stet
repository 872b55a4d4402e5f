// The catalog's contents. They're worked out when the page is built, and an unsound history stops
// the build.
import ../rules/history { Concept, History, holder_among }
import ../rules/label { Label }
import ../rules/reading { read_and_trace }
import ../rules/tracing { Tracing }
import ./chronicle { Chronicle, Form, Revision }
import ./invention { invent_species }
import ./literature { present_year }
import ./tangles { write_tangles }

pub data Fauna {
  history: History,
  forms: List<Form>,
  name_bearers: List<Int>,
  revisions: List<Revision>,
}

pub const fauna: Fauna = compile()

fn compile() -> Fauna {
  var book = Chronicle()
  write_tangles(edit book)
  invent_species(edit book)
  Fauna {
    history: History(book.concepts),
    forms: book.forms,
    name_bearers: book.name_bearers,
    revisions: book.revisions,
  }
}

pub fn concept_of(id: Int) -> read Concept { fauna.history.concepts[id] }

pub fn binomial_of(id: Int) -> Text { concept_of(id).name.binomial() }

// Returns the form that a concept's name was coined for.
pub fn name_bearer(id: Int) -> read Form { fauna.forms[fauna.name_bearers[id]] }

pub fn holder_in(form: Int, year: Int) -> Int? { holder_among(fauna.history.concepts, form, year) }

// A form that no survey happened to find has no page.
pub fn form_named(epithet: Str) -> Int? {
  form = try fauna.forms.find_where(other => other.epithet == epithet)
  if holder_in(form, present_year) is none { none } else { form }
}

// Returns every species that a form has belonged to, the earliest first.
pub fn holders_of(form: Int) -> List<Int> {
  fauna.history.ids().filter(id => concept_of(id).forms.has(form))
}

// Every name that was ever used, in alphabetical order.
pub const binomials: List<Text> = Set.of(fauna.history.ids().map(binomial_of)).keys().sorted()

// Returns none if nobody ever published the name.
pub fn trace_label(written: Label) -> Tracing? {
  read_and_trace(fauna.history, binomials, present_year, written)
}
