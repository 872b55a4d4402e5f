// A drawer has a row for each specimen, in the order that they were pasted.
import json { Json }
import unicode
import ./features { Facet, Feature }
import ./label { Label }
import ./pasting { Flaw, Pasted, fields_of, nonblank_lines }

// The label is what's traced. It starts as what was pasted, and takes any corrections and evidence.
pub data Row { pasted: Pasted, label: Label }

pub fn Row.new(pasted: Pasted) -> Row { Row { pasted, label: pasted.label() } }

// Two numbers are the same if they differ only in case.
pub fn key_of(number: Str) -> Text { unicode.fold_simple(number) }

pub fn Row.key(self) -> Text { key_of(@pasted.number) }

pub type Drawer { pub readonly rows: List<Row> = [] }
  claim @rows.all_distinct(row => row.key())

pub Drawer is Json

pub fn Drawer.new() -> Drawer { Drawer {} }

pub fn Drawer.find(self, number: Str) -> Int? {
  claim (result is none) == every row in @rows { row.key() != key_of(number) }
  claim if result is some(at) { 0 <= at < @rows.size and @rows[at].key() == key_of(number) }

  key = key_of(number)
  @rows.find_where(row => row.key() == key)
}

pub fn Drawer.row(self, number: Str) -> Row? { @rows[try @find(number)] }

pub data Refusal { line: Text, flaw: Flaw }

// Returns the lines that weren't added.
pub fn Drawer.add_lines(edit self, text: Str) -> List<Refusal> {
  var refused = List<Refusal>()
  for line in nonblank_lines(text) {
    if @add_line(line) is some(flaw) { refused.push(Refusal { line, flaw }) }
  }

  refused
}

fn Drawer.add_line(edit self, line: Str) -> Flaw? {
  fields = fields_of(line)
  pasted = Pasted.of(fields)
  if pasted.number == "" { return :no_number }
  if pasted.name == "" { return :no_name }
  if fields.size > 4 { return :too_many_fields }
  if @find(pasted.number) is not none { return :repeated_number }
  @rows.push(Row(pasted))
  none
}

pub fn Drawer.remove(edit self, number: Str) {
  key = key_of(number)
  @rows.retain(row => row.key() != key)
}

// What the curator can do to a row while it's open in the tracer.
pub type Change =
  | observe(facet: Facet, clue: Feature?)
  | allow_older_books(Bool)
  | correct(name: Text, date: Text)

// This does nothing if the row has gone, as it may have in another tab.
pub fn Drawer.change(edit self, number: Str, change: Change) {
  at = @find(number) else return
  @rows[at].label = changed(@rows[at].label, change)
}

fn changed(label: Label, change: Change) -> Label {
  match change {
    :observe(facet, clue) => label.observing(facet, clue)
    :allow_older_books(is_allowed) => Label { ..label, allows_older_books: is_allowed }
    :correct(name, date) if name == label.name and date == label.date => label
    // It's still the same specimen, so it keeps its evidence.
    :correct(name, date) => Label { name, date, evidence: label.evidence }
  }
}
