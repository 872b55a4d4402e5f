// Invents the routine species. Each cluster of similar forms is walked through the monographs in
// order, and each author may describe it, split it, lump it or move it.
import random { Rng }
import ../rules/features { Region }
import ../rules/traits { Markings, Traits }
import ./chronicle { Chronicle }
import ./epithets { all_epithets }
import ./literature { Work }
import ./stocks { Stock, stocks }

// Changing the seed, or the order of the random choices, changes the beetles and their addresses.
const seed = 1901
const cluster_sizes = [1, 1, 1, 1, 2, 2, 2, 3, 3, 4, 5]

table neighbors(region: Region) -> List<Region> {
  :fells     => [:wood, :mountains]
  :wood      => [:fells, :mountains, :coast, :gull]
  :mountains => [:fells, :wood, :marshes, :plains]
  :marshes   => [:mountains, :plains]
  :plains    => [:mountains, :marshes, :coast, :cinder]
  :coast     => [:wood, :plains, :gull, :cinder]
  :gull      => [:wood, :coast]
  :cinder    => [:plains, :coast]
}

type Inventor { rng: Rng, epithets: List<Text> }

// Each item of `known` and of `unknown` holds the forms that pass for one species.
type Cluster { stock: Stock, unknown: List<List<Int>>, known: List<List<Int>> = [] }

pub fn invent_species(edit book: Chronicle) {
  var inventor = Inventor { rng: random.new(seed), epithets: all_epithets() }
  inventor.rng.shuffle(edit inventor.epithets)
  for stock in stocks {
    for size in cluster_sizes {
      var cluster = inventor.new_cluster(edit book, stock, size)
      for work in Work.all {
        match work.aim {
          :survey => cluster.describe(edit book, edit inventor.rng, work)
          :splitting => cluster.split(edit book, edit inventor.rng, work)
          :lumping => cluster.lump(edit book, edit inventor.rng, work)
          :genera => cluster.move(edit book, work)
        }
      }
    }
  }
}

fn Inventor.pick<T: Copy>(edit self, choices: [T]) -> T { choices[@rng.below(choices.size)] }

fn Inventor.new_cluster(edit self, edit book: Chronicle, stock: Stock, size: Int) -> Cluster {
  var traits = @typical_traits(stock), home = @pick(Region.all)
  var groups = List<List<Int>>()
  for _ in 0..size {
    epithet = @epithets.pop() else panic("there are too few epithets")
    id = book.add_form(epithet, @range_around(home), traits)
    if groups.is_empty() or @rng.chance(0.45) { groups.push([]) }
    groups[groups.size - 1].push(id)
    traits = @varied(stock, traits)
    home = @pick(neighbors(home))
  }

  Cluster { stock, unknown: groups }
}

fn Inventor.range_around(edit self, home: Region) -> List<Region> {
  var range: List<Region> = [home]
  for region in neighbors(home) {
    if @rng.chance(0.25) { range.push(region) }
  }

  range
}

fn Inventor.typical_traits(edit self, stock: Stock) -> Traits {
  Traits {
    shape: stock.shape,
    color: @pick(stock.colors),
    markings: @pick(Markings.all),
    antennae: stock.antennae[if @rng.chance(0.75) { 0 } else { 1 }],
    head: stock.head,
    length: @pick(stock.lengths),
  }
}

// Changes one trait.
fn Inventor.varied(edit self, stock: Stock, traits: Traits) -> Traits {
  match @rng.below(6) {
    0 | 1 => Traits { ..traits, color: @pick(stock.colors.filter(other => other != traits.color)) }
    2 | 3 => Traits {
      ..traits,
      markings: @pick(Markings.all.filter(other => other != traits.markings)),
    }
    4 => Traits {
      ..traits,
      antennae: @pick(stock.antennae.filter(other => other != traits.antennae)),
    }
    else => Traits {
      ..traits,
      length: @pick(stock.lengths.filter(other => other != traits.length)),
    }
  }
}

fn Cluster.describe(edit self, edit book: Chronicle, edit rng: Rng, work: Work) {
  for group in @unknown.take() {
    if rng.chance(0.3) {
      book.revise(work, @stock.genus_in(work.year), [group])
      @known.push(group)
    } else {
      @unknown.push(group)
    }
  }

  // Neighbors in the list are the most alike, and so are the ones that get lumped.
  @known.sort()
}

fn Cluster.split(edit self, edit book: Chronicle, edit rng: Rng, work: Work) {
  at = @known.find_max_by(group => group.size) else return
  if @known[at].size < 2 or not rng.chance(0.5) { return }
  cut = 1 + rng.below(@known[at].size - 1)
  parts: List<List<Int>> = [@known[at][..cut], @known[at][cut..]]
  book.revise(work, @stock.genus_in(work.year), parts)
  @known.replace_range(at, at + 1, parts)
}

fn Cluster.lump(edit self, edit book: Chronicle, edit rng: Rng, work: Work) {
  zeal = if work.author == :grimsdale { 0.8 } else { 0.25 }
  if @known.size < 2 or not rng.chance(zeal) { return }
  at = rng.below(@known.size - 1)
  whole = @known[at] + @known[at + 1]
  book.revise(work, @stock.genus_in(work.year), [whole])
  @known.replace_range(at, at + 2, [whole])
}

fn Cluster.move(self, edit book: Chronicle, work: Work) {
  genus = @stock.genus_in(work.year)
  if genus != @stock.genus_in(work.year - 1) and not @known.is_empty() {
    book.revise(work, genus, @known)
  }
}
