// A stock is a natural group of beetles, which share a build and change genus together.
import ../rules/names { Genus }
import ../rules/traits { Antennae, Color, Head, Length, Shape }
import ./literature { Work }

pub data Stock {
  first_genus: Genus,
  moves: List<(Work, Genus)> = [],
  shape: Shape,
  head: Head = :bare,
  // The first kind is the usual one, and the second is rarer.
  antennae: List<Antennae>,
  colors: List<Color>,
  lengths: List<Length>,
}

pub fn Stock.genus_in(self, year: Int) -> Genus {
  @moves.last_where(((work, _)) => work.year <= year)?.1 else @first_genus
}

const jewels = Stock {
  first_genus: :aurelissa,
  shape: :oval,
  antennae: [:thread, :comb],
  colors: [:green, :blue, :violet, :copper],
  lengths: [:medium, :large],
}

const scarabs = Stock {
  first_genus: :cornavia,
  shape: :stout,
  head: :horn,
  antennae: [:fan, :club],
  colors: [:black, :green, :blue, :violet],
  lengths: [:medium, :large],
}

const longhorns = Stock {
  first_genus: :noctivella,
  shape: :slender,
  antennae: [:whip, :thread],
  colors: [:black, :blue, :copper, :green],
  lengths: [:medium, :large],
}

const ladybirds = Stock {
  first_genus: :guttella,
  shape: :round,
  antennae: [:club, :thread],
  colors: [:red, :gold, :black, :copper],
  lengths: [:small, :medium],
}

const weevils = Stock {
  first_genus: :nasuvia,
  shape: :pear,
  head: :snout,
  antennae: [:club, :thread],
  colors: [:green, :copper, :red, :gold],
  lengths: [:small, :medium],
}

const stags = Stock {
  first_genus: :forfexia,
  shape: :stout,
  head: :jaws,
  antennae: [:comb, :fan],
  colors: [:black, :copper, :red, :gold],
  lengths: [:medium, :large],
}

const glowers = Stock {
  first_genus: :vesperina,
  shape: :slender,
  antennae: [:comb, :club],
  colors: [:red, :gold, :black, :violet],
  lengths: [:small, :medium],
}

pub const stocks: List<Stock> = [
  jewels,
  scarabs,
  longhorns,
  ladybirds,
  weevils,
  stags,
  glowers,
  Stock { ..jewels, moves: [(:voss_1934, :chrysalba)], colors: [:gold, :green, :red] },
  Stock { ..scarabs, moves: [(:okafor_1961, :taurella)], colors: [:copper, :red, :gold] },
  Stock { ..longhorns, moves: [(:lindqvist_1972, :filivora)], colors: [:violet, :gold, :red] },
  Stock {
    ..ladybirds,
    moves: [(:pellew_1926, :ocellina), (:grimsdale_1953, :guttella), (:desai_2004, :ocellina)],
    colors: [:red, :blue, :green],
  },
  Stock { ..weevils, moves: [(:nyberg_2016, :cryptavia)], colors: [:violet, :blue, :black] },
  Stock {
    ..stags,
    moves: [(:ishida_1989, :serravia)],
    shape: :oval,
    colors: [:green, :violet, :blue],
  },
  Stock { ..glowers, first_genus: :limnaria, moves: [(:grimsdale_1953, :vesperina)], shape: :pear },
]

expect [1925, 1926, 1953, 2004].map(year => stocks[10].genus_in(year))
  == [:guttella, :ocellina, :guttella, :ocellina]
