// Writes a history one revision at a time, and names each species by the rule of priority.
import ../rules/features { Feature, Region, all_features, features_of }
import ../rules/history { Concept }
import ../rules/names { Genus, Name }
import ../rules/traits { Traits }
import ./literature { Work }

// The epithet is the one that the form gets if it's ever named. It was first caught in the first of
// its regions.
pub data Form { epithet: Text, regions: List<Region>, traits: Traits }

// `ended` and `begun` hold the ids of concepts. A routine revision has no note.
pub data Revision { work: Work, ended: List<Int>, begun: List<Int>, note: Text? }

pub type Chronicle {
  pub readonly forms: List<Form> = [],
  pub readonly concepts: List<Concept> = [],
  // For each concept, this has the form that its name was coined for.
  pub readonly name_bearers: List<Int> = [],
  pub readonly revisions: List<Revision> = [],
  names: Map<Int, Name> = Map(),
}

pub fn Chronicle.new() -> Chronicle { Chronicle {} }

pub fn Chronicle.add_form(edit self, epithet: Str, regions: [Region], traits: Traits) -> Int {
  @forms.push(Form { epithet, regions, traits })
  @forms.size - 1
}

// Makes each group of forms one species, in place of the species that held them until now. That
// covers a first description, a split, a merger and a move to another genus. A species takes the
// oldest name in its group, and if there's none, one is coined for the first form.
pub fn Chronicle.revise(
  edit self,
  work: Work,
  genus: Genus,
  groups: [List<Int>],
  take note: Text? = none,
) {
  var ended = List<Int>(), begun = List<Int>()
  for group in groups {
    parents = @holders_of(group)
    for parent in parents { ended.push_unique(parent) }
    bearer = group.min_by(id => @names.get(id)?.year else work.year) else panic("an empty species")
    epithet = @forms[bearer].epithet
    coined = Name { genus, epithet, author: work.author, year: work.year, first_genus: genus }
    name = Name { ..@names.get_or_insert(bearer, coined), genus }
    features = @features_of_species(name, group)
    begun.push(@concepts.size)
    @name_bearers.push(bearer)
    @concepts.push(Concept { name, from: work.year, parents, forms: group, features })
  }

  for id in ended { @concepts[id].until = work.year }
  @revisions.push(Revision { work, ended, begun, note })
}

// Withdraws a form's name, so that its next revision coins the new one.
pub fn Chronicle.replace_epithet(edit self, form: Int, epithet: Str) {
  _ = @names.swap_remove(form)
  @forms[form].epithet = epithet
}

fn Chronicle.holders_of(self, group: [Int]) -> List<Int> {
  var holders = List<Int>()
  for id, concept in @concepts {
    if concept.until is none and concept.forms.any(held => group.has(held)) { holders.push(id) }
  }

  holders
}

fn Chronicle.features_of_species(self, name: Name, group: [Int]) -> List<Feature> {
  var found: List<Feature> = [:genus(name.genus), :author(name.author)]
  for id in group {
    found += @forms[id].regions.map(region => Feature.region(region))
    found += features_of(@forms[id].traits)
  }

  all_features.filter(feature => found.has(feature))
}
