// Reads the tracer's line on where a specimen would have been filed, beside the tally's plain
// model.
import ../rules/label { Label }
import ./findings { filing_line, headline }
import ./plain_tally { catalog_names, plain_forms, plain_heading, years }
import ./real_labels { all_clues, every_dating, placed_names, real_specimens, trace_published }

test "a specimen isn't filed anywhere before its name was published" {
  traced = trace_published(Label { name: "Aurelissa vidua" })
  expect filing_line(traced, 1916) == "In 1916, it was not yet described."
  expect filing_line(traced, 1917) == "In 1917, it would have been filed under *Aurelissa vidua*."
}

test "a specimen isn't said to have been filed by a meaning that its label may not have had" {
  written = Label { name: "Aurelissa insularis", evidence: [:markings(:stripes)] }
  traced = trace_published(written)
  expect headline(traced) == "Today it is *Aurelissa montana*"
  expect filing_line(traced, 1930) == "In 1930, it would have been filed under *Aurelissa montana*."
}

const names_by_year: List<Map<Int, Text>> = years.map(year => catalog_names(year))

// For each year, this returns the tracer's line without its italics.
fn tracers_lines(written: Label) -> List<Text> {
  traced = trace_published(written)
  years.map(year => filing_line(traced, year).replace("*", ""))
}

fn plain_line(forms: [Int], at: Int) -> Text {
  match plain_heading(forms, names_by_year[at]) {
    "Not yet described" => "In {years[at]}, it was not yet described."
    heading => "In {years[at]}, it would have been filed under {heading}."
  }
}

test "the tracer files every name as the plain model does, whatever its verdict, by every book" {
  set_time_limit(2m)
  dated = each(some(1925), some(1960), some(2027), none)
  date = if dated is some(year) { "{year}" } else { "" }
  for placed in placed_names() {
    (name, clues) = (placed.name, placed.clues())
    for allows_older_books in [false, true] {
      forms = plain_forms(name, dated, clues, allows_older_books)
      written = Label { name, date, evidence: clues, allows_older_books }
      for year, line in tracers_lines(written) {
        expect (written, line) == (written, plain_line(forms, year))
      }
    }
  }
}

test "the tracer's line has every real specimen's own tray, whichever book named it" {
  set_time_limit(2m)
  for (form, written) in real_specimens(each(every_dating), each(0, 1, 6, all_clues)) {
    for at, line in tracers_lines(written) {
      tray = names_by_year[at].get(form) else "not yet described"
      expect line.contains(tray)
    }
  }
}
