// The beetles never change, but opinions about them do. A form is a real kind of beetle, and a
// concept is one opinion: that certain forms are one species, with a certain name. Every revision
// ends some concepts and begins others, which have the ended ones as their parents.
import ./features { Feature }
import ./names { Name }

pub data Concept {
  name: Name,
  // It's accepted from this year, and up to but not in the year `until`.
  from: Int,
  until: Int? = none,
  parents: List<Int> = [],
  forms: List<Int> = [],
  features: List<Feature> = [],
}

pub fn Concept.is_accepted_in(self, year: Int) -> Bool {
  claim result == (@from <= year and not (@until is some(until) and until <= year))

  end = @until else return @from <= year
  @from <= year < end
}

// A concept's id is its position in the list.
pub type History { pub readonly concepts: List<Concept> } where is_sound(concepts)

// This panics if the concepts are unsound, which is a mistake in the catalog's own data.
pub fn History.new(take concepts: List<Concept>) -> History { History { concepts } }

fn is_sound(concepts: [Concept]) -> Bool {
  every id in 0..concepts.size {
    follows_its_parents(concepts, id)
      and is_never_lost(concepts, id)
      and takes_from_each_parent(concepts, id)
      and every earlier in 0..id { inherits_from(concepts, id, earlier) }
  }
}

// A concept lasts at least a year, and begins in the year that its parents end.
fn follows_its_parents(concepts: [Concept], id: Int) -> Bool {
  concept = concepts[id]
  concept.is_accepted_in(concept.from)
    and concept.parents.all(parent => 0 <= parent < id and concepts[parent].until == concept.from)
}

// A concept that has ended has a successor.
fn is_never_lost(concepts: [Concept], id: Int) -> Bool {
  concepts[id].until is none or concepts.any(other => other.parents.has(id))
}

// A concept holds some beetles, and has had some from each of its parents.
fn takes_from_each_parent(concepts: [Concept], id: Int) -> Bool {
  held = concepts[id].forms
  not held.is_empty()
    and concepts[id].parents.all(
      parent => 0 <= parent < id and concepts[parent].forms.any(form => held.has(form))
    )
}

// Each form that an earlier concept held too has been handed down through a parent.
fn inherits_from(concepts: [Concept], id: Int, earlier: Int) -> Bool {
  concepts[id].forms.all(
    form => not concepts[earlier].forms.has(form)
      or concepts[id].parents.any(
        parent => earlier <= parent < id and concepts[parent].forms.has(form)
      )
  )
}

pub fn History.ids(self) -> List<Int> { List.filled_by(@concepts.size, id => id) }

pub fn History.concepts_of(self, ids: [Int]) -> List<Concept> {
  require every id in ids { 0 <= id < @concepts.size }

  ids.map(id => @concepts[id])
}

// Returns the species that a form belonged to in a year, unless it was still unknown.
pub fn holder_among(concepts: [Concept], form: Int, year: Int) -> Int? {
  concepts.find_where(concept => concept.is_accepted_in(year) and concept.forms.has(form))
}

// Whether some chain of revisions, which may be empty, leads from one concept to another.
pub spec fn History.leads_to(self, start: Int, end: Int) -> Bool {
  decreases end

  0 <= end < @concepts.size
    and (start == end
      or any parent in @concepts[end].parents { 0 <= parent < end and @leads_to(start, parent) })
}

pub spec fn History.overlap(self, one: Int, other: Int) -> Bool {
  opaque

  0 <= one < @concepts.size
    and 0 <= other < @concepts.size
    and any held in @concepts[one].forms { @concepts[other].forms.has(held) }
}

pub proof fn relatives_overlap(history: History) {
  claim every id in 0..history.concepts.size { history.overlap(id, id) }

  claim every id, concept in history.concepts {
    every parent in concept.parents { history.overlap(parent, id) and history.overlap(id, parent) }
  }
}

pub proof fn chains_join(history: History, start: Int, middle: Int, end: Int) {
  require history.leads_to(start, middle) and history.leads_to(middle, end)
  claim history.leads_to(start, end)
  decreases end

  if history.concepts[end].parents.first_where(parent => history.leads_to(middle, parent))
      is some(parent) {
    chains_join(history, start, middle, parent)
  }
}

// A concept has ended by the time that anything it leads to begins.
pub proof fn ends_before_successors(history: History, start: Int, end: Int) {
  require history.leads_to(start, end) and start != end
  claim 0 <= start < end
  claim history.concepts[start].until is some(until) and until <= history.concepts[end].from
  decreases end

  if history.concepts[end].parents.first_where(parent => history.leads_to(start, parent))
      is some(parent) {
    if parent != start { ends_before_successors(history, start, parent) }
  }
}

// Revisions connect any two concepts that hold the same beetles.
pub proof fn follows_form(history: History, start: Int, end: Int, form: Int) {
  require 0 <= start <= end < history.concepts.size
  require history.concepts[start].forms.has(form)
  require history.concepts[end].forms.has(form)
  claim history.leads_to(start, end)
  decreases end

  if start < end {
    holder = history.concepts[end].parents.first_where(
      parent => start <= parent < end and history.concepts[parent].forms.has(form)
    )
    if holder is some(parent) { follows_form(history, start, parent, form) }
  }
}

// A form's holder is whichever species was accepted in the year and held it, since no two did.
pub proof fn holder_is_the_accepted_one(history: History, form: Int, year: Int, id: Int) {
  require 0 <= id < history.concepts.size
  claim (holder_among(history.concepts, form, year) == id)
    == (history.concepts[id].is_accepted_in(year) and history.concepts[id].forms.has(form))

  if holder_among(history.concepts, form, year) is some(first)
      and first < id
      and history.concepts[id].forms.has(form) {
    follows_form(history, first, id, form)
    ends_before_successors(history, first, id)
  }
}
