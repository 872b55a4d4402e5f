// What a curator copies from a specimen's label, and what she adds to it.
import ./features { Facet, Feature }

pub data Label {
  name: Text,
  date: Text = "",
  evidence: List<Feature> = [],
  allows_older_books: Bool = false,
}

// A specimen has one state of each facet, so a new observation replaces the last.
pub fn Label.observing(self, facet: Facet, clue: Feature?) -> Label {
  claim identical(Label { ..result, evidence: @evidence }, self)
  claim every other: Feature {
    result.evidence.has(other)
      == ((clue == other and facet is not :genus | :author)
        or (@evidence.has(other) and other.facet() != facet))
  }

  claim if describes_one_specimen(@evidence) and (clue is none or clue?.facet() == facet) {
    describes_one_specimen(result.evidence)
  }

  var evidence = @evidence.filter(other => other.facet() != facet)
  if clue is some(seen) and facet.is_observable() { evidence.push(seen) }
  Label { ..self, evidence }
}

pub spec fn describes_one_specimen(evidence: [Feature]) -> Bool {
  evidence.all_distinct(clue => clue.facet())
    and every clue in evidence { clue.facet() is not :genus | :author }
}

// Observes each clue in turn.
pub fn Label.new(name: Str, date: Str, clues: [Feature]) -> Label {
  claim result.name == name and result.date == date
  claim describes_one_specimen(result.evidence)
  claim if describes_one_specimen(clues) { result.evidence == clues }

  var written = Label { name, date }
  for clue in clues { written = written.observing(clue.facet(), clue) }

  written
}

// What the curator can do to the label that's being traced. It's still the same specimen's.
pub type LabelChange =
  | observe(facet: Facet, clue: Feature?)
  | allow_older_books(Bool)
  | correct(name: Text, date: Text)

pub fn Label.changed(self, change: LabelChange) -> Label {
  claim if change is not :observe(_, _) { result.evidence == @evidence }
  claim if change is :correct(name, date) {
    result.name == name and result.date == date
  } else {
    result.name == @name and result.date == @date
  }

  claim if result.name != @name or result.date != @date { not result.allows_older_books }

  match change {
    :observe(facet, clue) => @observing(facet, clue)
    :allow_older_books(is_allowed) => Label { ..self, allows_older_books: is_allowed }
    :correct(name, date) if name == @name and date == @date => self
    :correct(name, date) => Label { name, date, evidence: @evidence }
  }
}
