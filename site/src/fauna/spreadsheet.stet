// Writes a drawer as a CSV file.
import csv
import ../rules/survey { TracedRow }
import ./fauna { binomial_of, concept_of }
import ./findings { evidence_in_words }

const header: List<Text> = [
  "Number", "Name as pasted", "Date as pasted", "Locality as pasted", "Name as traced",
  "Date as traced", "Evidence", "Older books", "State", "Name today", "Citation",
  "Possible species", "Cautioned species",
]

pub fn write_csv(entries: [TracedRow]) -> Text {
  var writer = csv.Writer.for_people(',')
  writer.write_row(header)
  for entry in entries { writer.write_row(cells_of(entry)) }

  // Excel garbles accents unless the file begins with a byte order mark.
  "\u{feff}{writer.take_text()}"
}

fn cells_of(entry: TracedRow) -> List<Text> {
  // The tenth and eleventh cells are the name today and its citation.
  claim if entry.species() is some(id) {
    result[9] == binomial_of(id) and result[10] == concept_of(id).name.citation()
  } else {
    result[9] == "" and result[10] == ""
  }

  (pasted, label) = (entry.row.pasted, entry.row.label)
  name_today = entry.species().map(id => concept_of(id).name)
  [
    pasted.number,
    pasted.name,
    pasted.date,
    pasted.locality,
    label.name,
    label.date,
    evidence_in_words(label.evidence),
    if label.allows_older_books { "Yes" } else { "No" },
    entry.state().label,
    name_today?.binomial() else "",
    name_today?.citation() else "",
    entry.possible().map(binomial_of).join(", "),
    entry.cautioned().map(binomial_of).join(", "),
  ]
}
