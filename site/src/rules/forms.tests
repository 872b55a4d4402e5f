import ./features { Feature }
import ./history { Concept }
import ./samples { named, sample_concepts, sample_history }

// In 2000, the sample's montana (form 1) takes in its insularis (form 2).
fn lumped_history() -> History {
  var concepts = sample_concepts()
  (concepts[6].until, concepts[7].until) = (2000, 2000)
  concepts.push(Concept {
    ..concepts[5],
    name: named(:aurelissa, "montana"),
    from: 2000,
    until: none,
    parents: [6, 7],
  })

  History(concepts)
}

fn forms_for(epithet: Str, dated: Int?, evidence: [Feature] = []) -> List<Int> {
  history = lumped_history()
  possible_forms(history, Tracing(history, "Aurelissa {epithet}", dated, evidence))
}

test "a label leaves the forms that its name had covered" {
  expect forms_for("montana", each(1925, 1995)) == [1]
  expect forms_for("insularis", 1925) == [2]
  expect forms_for("montana", 2005) == [1, 2]
}

test "a name that was out of use, or has no date, covers all that it ever did" {
  expect forms_for("montana", each(some(1905), some(1970), none)) == [1, 2]
}

test "an older book's meaning counts, though it isn't allowed for" {
  expect forms_for("insularis", 1995) == [1, 2]
}

test "evidence narrows the forms" {
  expect forms_for("montana", 2005, [:region(:mountains)]) == [1]
  expect forms_for("montana", 2005, [:color(:blue)]) == [2]
}

test "if no form agrees with both the label and the evidence, none is ruled out" {
  expect forms_for("montana", 2005, [:region(:mountains), :color(:blue)]) == [1, 2]
  expect forms_for("montana", 1925, [:color(:blue)]) == [1, 2]
}

test "the species of a label and of its caution are taken together" {
  history = sample_history()
  picta = "Aurelissa picta"

  // The name never covered insularis, which stays out though it's all that its species has.
  expect possible_forms(history, Tracing(history, picta, each(1905, 1925), [])) == [0, 1]
  expect possible_forms(history, Tracing(history, picta, 1925, [:region(:mountains)])) == [1]
  expect possible_forms(history, Tracing(history, picta, 1905, [:color(:red)])) == [0, 1, 2]
}
