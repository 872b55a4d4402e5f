// The words in which the proofs say what's really so of a specimen. The page never knows this, and
// has only the label and the evidence.
import ./dates { read_year }
import ./history { History }
import ./label { Label }
import ./written_names { read_name }

// A specimen is a beetle of some form. Its label's writer meant one concept, and today it belongs
// to another, or to the same one.
pub spec data Specimen { form: Int, meaning: Int, species: Int }

// The label has the name that some book gave the beetle, and that book was out by the label's year.
pub spec fn Specimen.is_rightly_named(self, history: History, binomial: Str, dated: Int?) -> Bool {
  concepts = history.concepts
  0 <= @meaning < concepts.size
    and concepts[@meaning].forms.has(@form)
    and concepts[@meaning].name.binomial() == binomial
    and (if dated is some(year) { concepts[@meaning].from <= year } else { true })
    and 0 <= @species < concepts.size
    and concepts[@species].forms.has(@form)
    and concepts[@species].until is none
}

// The same holds of the name and the year that are read from a label's text.
pub spec fn Specimen.is_rightly_labeled(
  self,
  history: History,
  binomials: [Text],
  present: Int,
  written: Label,
) -> Bool {
  read_name(written.name, binomials) is some(binomial)
    and @is_rightly_named(history, binomial, read_year(written.date, present))
}
