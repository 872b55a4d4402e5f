// Settles labels from the real catalog by their evidence.
import ../rules/label { Label }
import ./findings { headline }
import ./real_labels { all_clues, real_specimens, species_today, trace_published }

test "no real specimen is ever settled wrongly, or has its own species ruled out" {
  set_time_limit(2m)
  for (form, written) in real_specimens(:by_its_book, all_clues) {
    traced = trace_published(written)
    expect traced.verdict != :contradicted
    expect traced.possible().has(species_today(form))
  }
}

test "evidence may mix the forms of a variable species" {
  written = Label { name: "Aurelissa vidua", evidence: [:shape(:oval), :head(:horn)] }
  expect headline(trace_published(written)) == "Today it is *Taurella rex*"
}
