// A feature is one fact about a species. The catalog's filters and the evidence from a specimen
// are both lists of features.
import ./names { Author, Genus }
import ./traits { Antennae, Color, Head, Length, Markings, Shape, Traits }

pub table Region | label: Str {
  fells          | "North Fells"
  wood           | "Great Wood"
  mountains      | "Ash Mountains"
  marshes        | "Sedge Marshes"
  plains         | "Ochre Plains"
  coast          | "Amber Coast"
  gull           | "Gull Islands"
  cinder         | "Cinder Isles"
}

pub table Facet | label: Str {
  genus         | "Genus"
  region        | "Region"
  color         | "Color"
  markings      | "Markings"
  shape         | "Shape"
  antennae      | "Antennae"
  head          | "Head"
  length        | "Length"
  author        | "Author"
}

// A genus and an author are opinions, so a specimen is no evidence of them.
pub fn Facet.is_observable(self) -> Bool { self != :genus and self != :author }

pub type Feature =
  | genus(Genus)
  | region(Region)
  | color(Color)
  | markings(Markings)
  | shape(Shape)
  | antennae(Antennae)
  | head(Head)
  | length(Length)
  | author(Author)

pub fn Facet.features(self) -> List<Feature> {
  claim every feature: Feature { result.has(feature) == (feature.facet() == self) }

  match self {
    :genus => Genus.all.map(genus => Feature.genus(genus))
    :region => Region.all.map(region => Feature.region(region))
    :color => Color.all.map(color => Feature.color(color))
    :markings => Markings.all.map(markings => Feature.markings(markings))
    :shape => Shape.all.map(shape => Feature.shape(shape))
    :antennae => Antennae.all.map(antennae => Feature.antennae(antennae))
    :head => Head.all.map(head => Feature.head(head))
    :length => Length.all.map(length => Feature.length(length))
    :author => Author.all.map(author => Feature.author(author))
  }
}

pub const all_features: List<Feature> = Facet.all.flat_map(facet => facet.features())

pub fn Feature.facet(self) -> Facet {
  match self {
    :genus(_) => :genus
    :region(_) => :region
    :color(_) => :color
    :markings(_) => :markings
    :shape(_) => :shape
    :antennae(_) => :antennae
    :head(_) => :head
    :length(_) => :length
    :author(_) => :author
  }
}

pub fn Feature.label(self) -> Text {
  match self {
    :genus(genus) => genus.label
    :region(region) => region.label
    :color(color) => color.label
    :markings(markings) => markings.label
    :shape(shape) => shape.label
    :antennae(antennae) => antennae.label
    :head(head) => head.label
    :length(length) => length.label
    :author(author) => author.label
  }
}

const slugs: List<Text> =
  all_features.map(feature => feature.label().lower_ascii().replace(" ", "-"))

// The word that stands for a feature in the page's address, where full stops go between them.
pub fn Feature.slug(self) -> Text {
  claim Feature.from_slug(result) == self
  claim not result.has('.')

  prove every at, slug in slugs { slugs.find(slug) == at and not slug.has('.') }
  slugs[all_features.find(self) else panic("a feature isn't in any facet")]
}

pub fn Feature.from_slug(slug: Str) -> Feature? { all_features[try slugs.find(slug)] }

pub fn write_slugs(features: [Feature]) -> Text {
  claim if not features.is_empty() { are_slugs_of(result.parts('.'), features) }

  words = features.map(feature => feature.slug())
  words.join(".")
}

// This leaves out any repeat, and any word that isn't a slug.
pub fn read_slugs(text: Str) -> List<Feature> {
  claim result.all_distinct(feature => feature)
  claim every written: List<Feature> {
    if written.all_distinct(feature => feature) and are_slugs_of(text.parts('.'), written) {
      result == written
    }
  }

  var features = List<Feature>()
  for at, slug in text.split('.').list() {
    invariant every written: List<Feature> {
      if written.all_distinct(feature => feature) and are_slugs_of(text.parts('.'), written) {
        features == written[..at]
      }
    }

    if Feature.from_slug(slug) is some(feature) { features.push_unique(feature) }
  }

  features
}

pub spec fn are_slugs_of(words: [[u8]], features: [Feature]) -> Bool {
  words.size == features.size and every at, word in words { word == features[at].slug() }
}

pub proof fn slugs_read_back(features: [Feature]) {
  require features.all_distinct(feature => feature) and not features.is_empty()
  claim read_slugs(write_slugs(features)) == features
}

pub fn features_of(traits: Traits) -> List<Feature> {
  [
    :color(traits.color), :markings(traits.markings), :shape(traits.shape),
    :antennae(traits.antennae), :head(traits.head), :length(traits.length),
  ]
}

expect all_features.all(feature => Feature.from_slug(feature.slug()) == feature)
expect Feature.from_slug("plaid") is none
expect Facet.all.all(facet => facet.features().all(feature => feature.facet() == facet))
