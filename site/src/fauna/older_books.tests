// Traces labels that were written from a book that was out of date, and reads their cautions.
import ../rules/label { Label }
import ./fauna { binomial_of, binomials }
import ./findings { caution, pins_in_words }
import ./literature { Work }
import ./real_labels { all_clues, real_specimens, species_today, trace_published }

// A label is traced differently only in a monograph's year, and in the year after it.
test "no real specimen's species is hidden, however old the book that it was named from" {
  set_time_limit(2m)
  year = each(Work.all).year + each(0, 1)
  for (form, written) in real_specimens(:in_year(year), all_clues) {
    (traced, truth) = (trace_published(written), species_today(form))
    expect traced.possible().has(truth)
      or (caution(traced) is some(warning) and warning.contains("*{binomial_of(truth)}*"))
  }
}

test "the caution gives each species its own book" {
  traced = trace_published(Label { name: "Chrysalba egregia", date: "2025" })
  expect caution(traced)
    == "If it was named from an older book, it could also be *Chrysalba otiosa*, going by Voss, 1934; "
      + "or *Chrysalba autumnalis*, going by Desai, 1995."
}

test "an older meaning isn't counted among those that the name had in the label's year" {
  set_time_limit(2m)
  date = each("1922", "1925", "1958", "2027", "")
  for name in binomials {
    by_default = trace_published(Label { name, date })
    allowing = trace_published(Label { name, date, allows_older_books: true })
    expect pins_in_words(allowing, date) == pins_in_words(by_default, date)
  }
}
