// The index of names, which has every name that was ever used.
import fields
import ../rules/trace { candidates_of, meanings }
import ./fauna { binomial_of, binomials, concept_of, fauna, holder_in }

pub data IndexedName { name: Text, author: Text, since: Int, standing: Text = "", candidates: Text }

pub IndexedName is fields.Fields

const uses: List<List<Int>> = binomials.map(binomial => meanings(fauna.history, binomial, none))
const index: List<IndexedName> = uses.map(concepts => indexed_name(concepts))

fn indexed_name(concepts: [Int]) -> IndexedName {
  IndexedName {
    name: binomial_of(concepts[0]),
    author: Set.of(concepts.map(id => concept_of(id).name.citation())).keys().join(" and "),
    since: concept_of(concepts[0]).from,
    candidates: candidates_of(fauna.history, concepts).map(binomial_of).join(", "),
  }
}

pub fn index_in(year: Int) -> List<IndexedName> {
  List.filled_by(index.size, i => IndexedName { ..index[i], standing: standing(uses[i], year) })
}

// A name that's out of use is a synonym of the species that has the form it was coined for.
fn standing(concepts: [Int], year: Int) -> Text {
  if concepts.any(id => concept_of(id).is_accepted_in(year)) { return "Accepted" }
  last = concepts.last_where(id => concept_of(id).from <= year) else return "Not yet used"
  holder = holder_in(fauna.name_bearers[last], year) else panic("a form was lost")
  "Synonym of *{binomial_of(holder)}*"
}
