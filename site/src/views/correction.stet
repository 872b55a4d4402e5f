// What's typed over the open row's name and date. It's saved to the row once it's entered, which
// the form, a suggestion and the row's bar can each do.
import ../place
import ../rules/drawer { Row }
import ./label_form { Draft, LabelFields }

var draft = Draft {}

// The number of the row that the draft was typed for, which may not be the one that's open by now.
var drafted_for: Text? = none

pub fn is_unsaved(row: Row) -> Bool {
  @drafted_for == row.pasted.number and @draft.trimmed() != Draft.of(row.label)
}

pub fn save(row: Row) {
  if is_unsaved(row) and not @draft.name.is_blank() { enter() }
}

// The row takes the name at once, along with whatever date is typed.
pub fn save_with_name(row: Row, name: Str) {
  @draft.name = name
  save(row)
}

fn enter() {
  place.change_label(:correct(@draft.name.trim(), @draft.date.trim()))
}

pub view CorrectionForm(row: Row) {
  live saved = (row.pasted.number, Draft.of(row.label))

  // What's typed is dropped when the form appears, and when its row, name or date changes.
  task follow_row {
    restart on @saved

    (@drafted_for, @draft) = @saved
  }

  <LabelFields
    draft={edit @draft}
    button="Correct it"
    on.pick={save_with_name(row, value)}
    on.enter={enter()}
  />
}
