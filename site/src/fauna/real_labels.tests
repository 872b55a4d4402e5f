// Labels from the real catalog, which the tests in this folder share.
import ../rules/drawer { Drawer }
import ../rules/features { Feature, Region, features_of }
import ../rules/label { Label }
import ../rules/row_states { TracedRow }
import ../rules/tracing { Tracing }
import ./fauna { binomial_of, binomials, fauna, holder_in, trace_label }
import ./literature { present_year }
import ./traced_drawer { trace_rows }

pub fn trace_published(written: Label) -> Tracing {
  trace_label(written) else panic("{written.name} wasn't read as a published name")
}

pub fn could_be(name: Str, date: Str) -> List<Text> {
  traced = trace_published(Label { name, date })
  traced.candidates.map(binomial_of)
}

pub type Dating = by_its_book | in_year(Int) | undated

pub const every_dating: List<Dating> = [:by_its_book, :in_year(2027), :undated]

// A specimen has six traits, and then its locality.
pub const all_clues = 7

// Labels a beetle of every form from every book that had named it by the label's date, and truly
// gives its first few clues. Returns each one's form and label.
pub fn real_specimens(dating: Dating, clues_given: Int) -> List<(Int, Label)> {
  var found = List<(Int, Label)>()
  for id, concept in fauna.history.concepts {
    date: Text = match dating {
      :by_its_book => "{concept.from}"
      :in_year(year) => if concept.from <= year { "{year}" } else { continue }
      :undated => ""
    }

    for form in concept.forms {
      beetle = fauna.forms[form]
      clues = features_of(beetle.traits) + [Feature.region(beetle.regions[0])]
      found.push((form, Label { name: binomial_of(id), date, evidence: clues[..clues_given] }))
    }
  }

  found
}

pub fn species_today(form: Int) -> Int {
  holder_in(form, present_year) else panic("a form was lost")
}

// A name, and the region that its specimen was caught in, if that's known.
pub data PlacedName { name: Text, region: Region? }

pub fn PlacedName.clues(self) -> List<Feature> {
  if @region is some(region) { [:region(region)] } else { [] }
}

// Gives every name a region in turn, and leaves half of them with none.
pub fn placed_names() -> List<PlacedName> {
  List.filled_by(binomials.size, at => PlacedName {
    name: binomials[at],
    region: Region.all.get(at % (2 * Region.all.size)),
  })
}

pub fn paste_and_trace(lines: [Text]) -> List<TracedRow> {
  var drawer = Drawer()
  expect drawer.add_lines(lines.join("\n")).is_empty()
  trace_rows(drawer.rows).rows
}
