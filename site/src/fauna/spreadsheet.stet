// Writes a drawer as a CSV file.
import csv
import ../rules/row_states { TracedRow }
import ./fauna { binomial_of, concept_of }
import ./findings { evidence_in_words }

const header: List<Text> = [
  "Number", "Name as pasted", "Date as pasted", "Locality as pasted", "Name as traced",
  "Date as traced", "Evidence", "Older books", "State", "Name today", "Citation",
  "Possible species", "Cautioned species",
]

pub fn write_csv(traced_rows: [TracedRow]) -> Text {
  var writer = csv.Writer.for_people(',')
  writer.write_row(header)
  for traced_row in traced_rows { writer.write_row(cells_of(traced_row)) }

  // Excel garbles accents unless the file begins with a byte order mark.
  "\u{feff}{writer.take_text()}"
}

fn cells_of(traced_row: TracedRow) -> List<Text> {
  // The tenth and eleventh cells are the name today and its citation.
  claim if traced_row.species() is some(id) {
    result[9] == binomial_of(id) and result[10] == concept_of(id).name.citation()
  } else {
    result[9] == "" and result[10] == ""
  }

  (pasted, label) = (traced_row.row.pasted, traced_row.row.label)
  name_today = traced_row.species().map(id => concept_of(id).name)
  [
    pasted.number,
    pasted.name,
    pasted.date,
    pasted.locality,
    label.name,
    label.date,
    evidence_in_words(label.evidence),
    if label.allows_older_books { "Yes" } else { "No" },
    traced_row.state().label,
    name_today?.binomial() else "",
    name_today?.citation() else "",
    traced_row.possible().map(binomial_of).join(", "),
    traced_row.cautioned().map(binomial_of).join(", "),
  ]
}
