// Puts revisions into words. Asterisks mark the italics.
import ./fauna { binomial_of, concept_of, holders_of }

pub table Change | label: Str {
  described      | "Described"
  split          | "Split"
  merged         | "Merged"
  moved          | "Moved"
  renamed        | "Renamed"
  redrawn        | "Redrawn"
}

// Returns how a concept came about.
pub fn origin_of(id: Int) -> Change {
  concept = concept_of(id)
  inherited = concept.parents.sum(parent => concept_of(parent).populations.size)
  has_all = inherited == concept.populations.size
  match concept.parents {
    [] => :described
    [_] if not has_all => :split
    [parent] => if concept_of(parent).name.genus == concept.name.genus { :renamed } else { :moved }
    else => if has_all { :merged } else { :redrawn }
  }
}

pub fn in_words(items: [Text], conjunction: Str = "and") -> Text {
  if items.size < 2 { return items.join("") }
  "{items[..items.size - 1].join(", ")} {conjunction} {items[items.size - 1]}"
}

// Tells what has happened to a population, from its discovery until today.
pub fn biography(population: Int) -> Text {
  holders = holders_of(population)
  var sentences = holders.map(chapter)
  if holders.size == 1 { sentences.push("Nobody has seen a reason to change that.") }
  sentences.join(" ")
}

fn chapter(id: Int) -> Text {
  (name, year) = ("*{binomial_of(id)}*", concept_of(id).from)
  kept_name = concept_of(id).parents.any(parent => binomial_of(parent) == binomial_of(id))
  match origin_of(id) {
    :described => "It entered the books in {year} as {name}."
    :split if kept_name => "In {year} it kept that name through a split."
    :split => "In {year} it was split off as {name}."
    :merged => "In {year} it was merged with another species under {name}."
    :moved => "In {year} a change of genus made it {name}."
    :renamed => "In {year} it was renamed {name}."
    :redrawn => "In {year} the lines were redrawn, and it fell under {name}."
  }
}
