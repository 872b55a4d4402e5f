// A drawer has a row for each specimen, in the order that they were pasted.
import json { Json }
import unicode
import ./label { Label, LabelChange }
import ./pasting { Flaw, Pasted, fields_of, nonblank_lines }

// The label is what's traced. It starts as what was pasted, and takes any corrections and evidence.
pub data Row { pasted: Pasted, label: Label }

pub fn Row.new(pasted: Pasted) -> Row { Row { pasted, label: pasted.label() } }

// Two numbers are the same if they differ only in case.
pub fn key_of(number: Str) -> Text { unicode.fold_simple(number) }

pub fn Row.key(self) -> Text { key_of(@pasted.number) }

pub type Drawer { pub readonly rows: List<Row> = [] }
  claim @rows.all_distinct(row => row.key())

pub fn Drawer.new() -> Drawer { Drawer {} }

pub data SavedDrawer { rows: List<Row> }

SavedDrawer is Json

pub Drawer is StandIn {
  fn stand_in(self) -> SavedDrawer { SavedDrawer { rows: @rows } }

  fn from_stand_in(take saved: SavedDrawer) -> Drawer? {
    if repeats_no_number(saved.rows) { Drawer { rows: saved.rows } } else { none }
  }
}

// This runs each time that a saved drawer is read, so it doesn't compare every pair.
fn repeats_no_number(rows: [Row]) -> Bool {
  claim result == rows.all_distinct(row => row.key())

  var seen = Set<Text>()
  for at, row in rows {
    invariant every key: Text {
      seen.has(key) == any done in 0..at { rows[done].key() == key }
    }

    if seen.has(row.key()) { return false }
    seen.add(row.key())
  }

  true
}

pub fn Drawer.find(self, number: Str) -> Int? {
  claim (result is none) == every row in @rows { row.key() != key_of(number) }
  claim if result is some(at) { 0 <= at < @rows.size and @rows[at].key() == key_of(number) }

  key = key_of(number)
  @rows.find_where(row => row.key() == key)
}

pub fn Drawer.row(self, number: Str) -> Row? {
  claim every row: Row {
    (result == row) == (@rows.has(row) and row.key() == key_of(number))
  }

  @rows[try @find(number)]
}

pub data Refusal { line: Text, flaw: Flaw }

// Returns the lines that weren't added.
pub fn Drawer.add_lines(edit self, text: Str) -> List<Refusal> {
  spec lines = nonblank_lines(text)
  spec kept = old @rows.size

  // Every nonblank line becomes one row at the end, or is refused.
  claim @rows.size >= kept and @rows[..kept] == old @rows
  claim @rows.size - kept + result.size == lines.size
  claim every line in lines {
    @rows[kept..].has(row_for(line)) or any refusal in result { refusal.line == line }
  }

  // No line is refused without cause.
  claim every refusal in result {
    lines.has(refusal.line) and has_flaw(refusal.line, refusal.flaw, @rows)
  }

  var refused = List<Refusal>()
  for line in nonblank_lines(text) {
    if @add_line(line) is some(flaw) { refused.push(Refusal { line, flaw }) }
  }

  refused
}

fn Drawer.add_line(edit self, line: Str) -> Flaw? {
  claim if result is some(flaw) {
    has_flaw(line, flaw, @rows) and identical(self, old self)
  } else {
    @rows == old @rows + [row_for(line)]
      and every flaw: Flaw { not has_flaw(line, flaw, old @rows) }
  }

  fields = fields_of(line)
  pasted = Pasted.of(fields)
  if pasted.number == "" { return :no_number }
  if pasted.name == "" { return :no_name }
  if fields.size > 4 { return :too_many_fields }
  if @find(pasted.number) is not none { return :repeated_number }
  @rows.push(Row(pasted))
  none
}

spec fn row_for(line: Text) -> Row { Row(Pasted.of(fields_of(line))) }

spec fn has_flaw(line: Text, flaw: Flaw, rows: [Row]) -> Bool {
  fields = fields_of(line)
  match flaw {
    :no_number => fields.size < 1 or fields[0] == ""
    :no_name => fields.size < 2 or fields[1] == ""
    :too_many_fields => fields.size > 4
    :repeated_number => fields.size > 0 and any row in rows { row.key() == key_of(fields[0]) }
  }
}

pub fn Drawer.remove(edit self, number: Str) {
  claim @rows == (old @rows).filter(row => row.key() != key_of(number))

  key = key_of(number)
  @rows.retain(row => row.key() != key)
}

// This does nothing if the row has gone, as it may have in another tab.
pub fn Drawer.change(edit self, number: Str, change: LabelChange) {
  // Working on one row never changes another, or what was first pasted.
  claim @rows.size == old @rows.size
  claim every at, row in old @rows {
    if row.key() == key_of(number) {
      @rows[at] == Row { ..row, label: row.label.changed(change) }
    } else {
      @rows[at] == row
    }
  }

  at = @find(number) else return
  @rows[at].label = @rows[at].label.changed(change)
}
