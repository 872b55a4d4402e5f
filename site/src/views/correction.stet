// The tracer's form, and what's typed in it over an open row's name and date. That's saved to the
// row once it's entered, which the form, a suggestion and the row's bar can each do.
import ../place
import ../rules/drawer { Row }
import ./label_form { Draft, LabelFields }

var draft = Draft {}

// The number of the row that the draft was typed for, which may not be the one that's open by now.
var drafted_for: Text? = none

pub fn is_unsaved(row: Row) -> Bool {
  @drafted_for == row.pasted.number and @draft.trimmed() != Draft.of(row.label)
}

pub fn save(row: Row) {
  if is_unsaved(row) and not @draft.name.is_blank() { correct() }
}

// The row takes the name at once, along with whatever date is typed.
pub fn save_with_name(row: Row, name: Str) {
  @draft.name = name
  save(row)
}

fn correct() {
  place.change_label(:correct(@draft.name.trim(), @draft.date.trim()))
}

// This corrects the open row, and otherwise enters a new label. It's one form for both, so that it
// keeps the keyboard's focus as a row comes and goes.
pub view TracerForm() {
  live number: Text? = if place.source is :row(row) { row.pasted.number } else { none }
  live entered = Draft.of(place.written)

  // What's typed is dropped when the form appears, and when its row, name or date changes.
  task follow_label {
    restart on @number, @entered

    (@drafted_for, @draft) = (@number, @entered)
  }

  <LabelFields
    draft={edit @draft}
    button={if @number is none { "Trace it" } else { "Correct it" }}
    on.pick={
      if place.source is :row(row) { save_with_name(row, value) } else { @draft.name = value }
    }
    on.enter={if @number is none { @draft.enter() } else { correct() }}
  />
}
