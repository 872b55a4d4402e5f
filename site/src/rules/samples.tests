import ./features { Feature }
import ./history { Concept, History }
import ./names { Genus, Name }

pub fn named(genus: Genus, epithet: Str) -> Name {
  Name { genus, epithet, author: :thorne, year: 1901, first_genus: :aurelissa }
}

// 1901         1920             1950            1990
// 0 picta ──┬─ 2 picta ──────── 4 C. picta
//           └─ 3 montana ──┐                 ┌─ 6 montana
//    1 insularis ──────────┴─── 5 insularis ─┴─ 7 insularis
pub fn sample_concepts() -> List<Concept> {
  picta = named(:aurelissa, "picta")
  montana = named(:aurelissa, "montana")
  insularis = named(:aurelissa, "insularis")
  wood: List<Feature> = [:region(:wood), :color(:green)]
  mountain: List<Feature> = [:region(:mountains), :color(:green)]
  island: List<Feature> = [:region(:gull), :color(:blue)]
  [
    Concept { name: picta, from: 1901, until: 1920, forms: [0, 1], features: wood + mountain },
    Concept { name: insularis, from: 1910, until: 1950, forms: [2], features: island },
    Concept { name: picta, from: 1920, until: 1950, parents: [0], forms: [0], features: wood },
    Concept {
      name: montana,
      from: 1920,
      until: 1950,
      parents: [0],
      forms: [1],
      features: mountain,
    },
    Concept {
      name: named(:chrysalba, "picta"),
      from: 1950,
      parents: [2],
      forms: [0],
      features: wood,
    },
    Concept {
      name: insularis,
      from: 1950,
      until: 1990,
      parents: [1, 3],
      forms: [1, 2],
      features: mountain + island,
    },
    Concept { name: montana, from: 1990, parents: [5], forms: [1], features: mountain },
    Concept { name: insularis, from: 1990, parents: [5], forms: [2], features: island },
  ]
}

pub fn sample_history() -> History { History(sample_concepts()) }

pub const known: List<Text> = ["Aurelissa montana", "Aurelissa picta", "Chrysalba picta"]
