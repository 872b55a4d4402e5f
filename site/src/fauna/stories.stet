// Puts revisions into words. Asterisks mark the italics.
import ./fauna { binomial_of, concept_of, fauna, name_bearer }

pub table Origin | label: Str {
  described      | "Described"
  split          | "Split"
  merged         | "Merged"
  moved          | "Moved"
  renamed        | "Renamed"
  redrawn        | "Redrawn"
}

// Returns how a concept came about.
pub fn origin_of(id: Int) -> Origin {
  concept = concept_of(id)
  inherited = concept.parents.sum(parent => concept_of(parent).forms.size)
  has_all = inherited == concept.forms.size
  match concept.parents {
    [] => :described
    [_] if not has_all => :split
    [parent] => if concept_of(parent).name.genus == concept.name.genus { :renamed } else { :moved }
    else => if has_all { :merged } else { :redrawn }
  }
}

pub fn in_words(items: [Text], conjunction: Str = "and") -> Text {
  if items.size < 2 { return items.join("") }
  "{items[..items.size - 1].join(", ")} {conjunction} {items[items.size - 1]}"
}

// Says what happened to a beetle when it came under a concept.
pub fn chapter(id: Int) -> Text {
  name = "*{binomial_of(id)}*"
  kept_name = concept_of(id).parents.any(parent => binomial_of(parent) == binomial_of(id))
  match origin_of(id) {
    :described => "Enters the books as {name}"
    :split if kept_name => "Stays {name} in a split"
    :split => "Split off as {name}"
    :merged => "Merged under {name}"
    :moved => "Moves, becoming {name}"
    :renamed => "Renamed {name}"
    :redrawn => "Regrouped under {name}"
  }
}

// Returns a note on each of a year's revisions that touched a family of concepts.
pub fn notes_on(family: [Int], year: Int) -> List<Text> {
  var notes = List<Text>()
  for revision in fauna.revisions {
    if revision.work.year != year { continue }
    begun = revision.begun.filter(id => family.has(id))
    if begun.is_empty() { continue }
    notes.push(revision.note else "{revision.work.author.label} {routine_deed(begun)}.")
  }

  notes
}

fn routine_deed(begun: [Int]) -> Text {
  first = concept_of(begun[0])
  ended = first.parents
  match origin_of(begun[0]) {
    :described => "describes {epithets(begun)} from the {name_bearer(begun[0]).regions[0].label}"
    :split => "splits {epithets(begun, except: ended)} from {epithets(ended)}, which now means less than it did"
    :merged => "sinks {epithets(ended, except: begun)} into {epithets(begun)}, which has priority"
    :moved => "moves {epithets(begun)} to *{first.name.genus.label}*"
    :renamed => "renames {epithets(ended)} as {epithets(begun)}"
    :redrawn => "redraws the line between {epithets(begun)}"
  }
}

fn epithets(concepts: [Int], except: [Int] = []) -> Text {
  left_out = except.map(id => concept_of(id).name.epithet)
  all = concepts.map(id => concept_of(id).name.epithet)
  in_words(all.filter(epithet => not left_out.has(epithet)).map(epithet => "*{epithet}*"))
}
