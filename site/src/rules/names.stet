// Every genus is feminine, so an epithet keeps its ending when a species moves.
pub table Genus | label: Str {
  aurelissa     | "Aurelissa"
  chrysalba     | "Chrysalba"
  cornavia      | "Cornavia"
  cryptavia     | "Cryptavia"
  filivora      | "Filivora"
  forfexia      | "Forfexia"
  guttella      | "Guttella"
  limnaria      | "Limnaria"
  nasuvia       | "Nasuvia"
  noctivella    | "Noctivella"
  ocellina      | "Ocellina"
  serravia      | "Serravia"
  taurella      | "Taurella"
  vesperina     | "Vesperina"
}

pub table Author | label: Str {
  desai          | "Desai"
  ferreira       | "Ferreira"
  grimsdale      | "Grimsdale"
  ishida         | "Ishida"
  lindqvist      | "Lindqvist"
  marchetti      | "Marchetti"
  nyberg         | "Nyberg"
  okafor         | "Okafor"
  pellew         | "Pellew"
  quayle         | "Quayle"
  thorne         | "Thorne"
  voss           | "Voss"
}

// The author, the year and the first genus are those of the original description.
pub data Name { genus: Genus, epithet: Text, author: Author, year: Int, first_genus: Genus }

pub fn Name.binomial(self) -> Text { "{@genus.label} {@epithet}" }

// Zoologists put the author in parentheses while a species is out of its first genus.
pub fn Name.citation(self) -> Text {
  cited = "{@author.label}, {@year}"
  if @genus == @first_genus { cited } else { "({cited})" }
}

test "the author goes in parentheses once the species has moved" {
  name = Name {
    genus: :aurelissa,
    epithet: "picta",
    author: :thorne,
    year: 1901,
    first_genus: :aurelissa,
  }

  moved = Name { ..name, genus: :chrysalba }
  expect name.binomial() == "Aurelissa picta" and name.citation() == "Thorne, 1901"
  expect moved.binomial() == "Chrysalba picta" and moved.citation() == "(Thorne, 1901)"
}
