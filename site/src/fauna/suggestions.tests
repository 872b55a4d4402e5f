// Abbreviates and miscopies the real catalog's names and authors, and sees what's offered.
import ../rules/label { Label }
import ../rules/names { Author }
import ../rules/suggestions { corrected, offers_for, suggestions }
import ./fauna { binomials, concept_of, fauna, trace_label }

test "every abbreviation is offered the names that it could stand for, and no others" {
  set_time_limit(2m)
  var abbreviations = Set<(Text, Text)>()
  for concept in fauna.history.concepts {
    (genus, epithet) = (concept.name.genus.name, concept.name.epithet)
    abbreviations.add((genus, epithet.first_bytes(1)))
    abbreviations.add((genus.first_bytes(1), epithet.first_bytes(1)))
    abbreviations.add((genus.first_bytes(1), epithet.first_bytes(epithet.size - 1)))
  }

  for (first, second) in abbreviations {
    // Some catalogs put the epithet first.
    meant = fauna.history.concepts
      .map(concept => concept.name)
      .filter(
        name => (name.genus.name.starts_with(first) and name.epithet.starts_with(second))
          or (name.genus.name.starts_with(second) and name.epithet.starts_with(first))
      )

    typed = "{first}. {second}."
    expect (typed, Set.of(suggestions(typed, binomials)))
      == (typed, Set.of(meant.map(name => name.binomial())))
  }
}

// Returns what each suggestion of one name would put in place of the typed text.
fn picks(typed: Str, binomial: Str) -> List<Text> {
  offers_for(fauna.history, binomials, typed)
    .filter(offer => offer.binomial == binomial)
    .map(offer => corrected(typed, offer))
}

fn authors_of(binomial: Str) -> List<Author> {
  uses = fauna.history.concepts.filter(concept => concept.name.binomial() == binomial)
  Set.of(uses.map(concept => concept.name.author)).keys()
}

// Cuts an author's name short at each letter, and leaves out each letter.
fn miscopied(author: Str) -> List<Text> {
  List.filled_by(author.size - 1, at => "{author.first_bytes(at + 1)}.")
    + List.filled_by(author.size, at => "{author.first_bytes(at)}{author[at + 1..]}")
}

const ways_to_write: List<Text> = [
  "GENUS EPITHET", "G. EPITHET", "EPITHET", "EPITHET GENUS", "GENUS EPITHET?", "cf. GENUS EPITHET",
  "GENUS cf. EPITHET", "GENUSs EPITHET", "Aurelissa EPITHET",
]

fn written_as(way: Str, binomial: Str) -> Text {
  [genus, epithet] = binomial.words().list() else panic("a binomial has two words")
  way.replace("EPITHET", epithet).replace("GENUS", genus).replace("G.", "{genus.first_bytes(1)}.")
}

test "however its author is miscopied, a label is offered its own sense, and no pick guesses one" {
  set_time_limit(2m)
  way = each(ways_to_write)
  for name in Set.of(fauna.history.concepts.map(concept => concept.name)) {
    authors = authors_of(name.binomial())
    if authors.size == 1 { continue }
    stranger = Author.all.first_where(author => not authors.has(author)) else panic("all coined it")
    for author in miscopied(name.author.label) + [stranger.label, "Маркетти", "N.", "O."] {
      // "obscura N." is just the name, with its epithet first.
      if way == "EPITHET" and author == "N." { continue }
      for citation in [author, "({author}, {name.year})"] {
        typed = "{written_as(way, name.binomial())} {citation}"
        offered = picks(typed, name.binomial())
        expect (typed, offered) == (typed, authors.map(one => "{name.binomial()} {one.label}"))
        for date in ["1900", "1925", "1941", "1960"] {
          pins = offered.flat_map(pick => trace_label(Label { name: pick, date })?.pins else [])
          expect pins.any(id => concept_of(id).name == name)
        }
      }
    }
  }
}

test "a label whose author isn't in doubt is offered its name once, with any author that it cites" {
  set_time_limit(2m)
  for binomial in binomials {
    authors = authors_of(binomial)
    if authors.size == 1 {
      expect picks("{binomial} {authors[0].label.first_bytes(2)}.", binomial) == [binomial]
      continue
    }

    for typed in ways_to_write.map(way => written_as(way, binomial)) {
      expect (typed, picks(typed, binomial)) == (typed, [binomial])
      for author in authors {
        expect picks("{typed} {author.label}, 1930", binomial) == ["{binomial} {author.label}"]
      }
    }
  }
}

test "a short list never has one of a name's authors without the other" {
  offered = offers_for(fauna.history, binomials, "Noctivella Voss", max_names: each(1..=50))
  expect offered.count(offer => offer.binomial == "Noctivella obscura") is 0 | 2
}

test "a year after a shared name may be its author's, but a sign or a missing space isn't" {
  obscura = "Noctivella obscura"
  expect picks(each("N. obscura, 1930", "Noctivellaobscura M."), obscura).size == 2
  expect picks(each("N. obscura ♀", "Noctivellaobscura", "12 N. obscura", "obscura N."), obscura)
    == [obscura]
}
