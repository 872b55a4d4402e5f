import ../rules/label { Label }
import ../rules/names { Author }
import ../rules/suggestions { corrected, offers_for, suggestions }
import ../rules/written_names { read_name }
import ./fauna { binomials, trace_label }
import ./literature { Work }
import ./real_labels { all_clues, could_be, real_specimens, species_today, trace_published }

test "no real specimen is ever settled wrongly, or has its own species ruled out" {
  set_time_limit(2m)
  for (form, written) in real_specimens(:by_its_book, all_clues) {
    traced = trace_published(written)
    expect traced.verdict != :contradicted
    expect traced.possible().has(species_today(form))
  }
}

// A label is traced differently only in a monograph's year, and in the year after it.
test "no real specimen's species is hidden, however old the book that it was named from" {
  set_time_limit(2m)
  year = each(Work.all).year + each(0, 1)
  for (form, written) in real_specimens(:in_year(year), all_clues) {
    (traced, truth) = (trace_published(written), species_today(form))
    expect traced.possible().has(truth)
      or (caution(traced) is some(warning) and warning.contains("*{binomial_of(truth)}*"))
  }
}

test "the caution gives each species its own book" {
  traced = trace_published(Label { name: "Chrysalba egregia", date: "2025" })
  expect caution(traced)
    == "If it was named from an older book, it could also be *Chrysalba otiosa*, going by Voss, 1934; "
      + "or *Chrysalba autumnalis*, going by Desai, 1995."
}

test "an older meaning isn't counted among those that the name had in the label's year" {
  set_time_limit(2m)
  date = each("1922", "1925", "1958", "2027", "")
  for name in binomials {
    by_default = trace_published(Label { name, date })
    allowing = trace_published(Label { name, date, allows_older_books: true })
    expect pins_in_words(allowing, date) == pins_in_words(by_default, date)
  }
}

test "a specimen isn't filed anywhere before its name was published" {
  traced = trace_published(Label { name: "Aurelissa vidua" })
  expect filing_line(traced, 1916) == "In 1916, it was not yet described."
  expect filing_line(traced, 1917) == "In 1917, it would have been filed under *Aurelissa vidua*."
}

const four_jewels: List<Text> = [
  "Chrysalba picta",
  "Aurelissa montana",
  "Aurelissa insularis",
  "Aurelissa fumosa",
]

test "an approximate date leaves every candidate" {
  expect could_be("Aurelissa picta", each("before 1925", "pre-1925", "<1925")) == four_jewels
}

test "a guessed date leaves every candidate" {
  expect could_be("Aurelissa picta", each("ca. 1923", "~1923", "1925?", "[1925]", "1930's"))
    == four_jewels
}

test "an approximate date follows a name's later meanings too" {
  expect could_be("Noctivella obscura", "after 1925")
    == ["Noctivella obscura", "Filivora marchettii", "Filivora lucerna"]
}

test "a span of years leaves every candidate" {
  expect could_be("Aurelissa picta", each("1923-25", "1923–1925")) == four_jewels
}

test "a date with a clear year follows that year's meaning alone" {
  date = each(
    "1925",
    "14.vii.1925",
    "14/7/1925",
    "1925-07-14",
    "July 14, 1925",
    "Sept. 1925",
    "3rd Aug 1925",
  )
  expect could_be("Aurelissa picta", date) == ["Chrysalba picta"]
}

test "every published name is read as itself, with or without its author" {
  set_time_limit(2m)
  for concept in fauna.history.concepts {
    name = concept.name.binomial()
    expect read_name(name, binomials) == name
    expect read_name("{name.upper_ascii()} {concept.name.citation()}", binomials) == name
  }
}

test "a label that cites Marchetti's obscura isn't settled as Thorne's, whatever its date" {
  expect could_be("Noctivella obscura Marchetti, 1930", each("1929", "1960"))
    == ["Noctivella obscura", "Filivora marchettii", "Filivora lucerna"]
}

// The proof takes `cites` on trust, so this begins with the text.
test "every name that's cited in full is pinned in its own author's sense, in any era" {
  set_time_limit(2m)
  date = each("1900", "1925", "1941", "1960", "2027")
  for name in Set.of(fauna.history.concepts.map(concept => concept.name)) {
    written = Label { name: "{name.binomial()} {name.citation()}", date }
    traced = trace_published(written)
    expect traced.pins.map(id => concept_of(id).name).has(name)
  }
}

expect could_be("Noctivella obscura Thorne, 1906", "1960") == ["Noctivella obscura"]
expect could_be("Aurelissa picta {each("Thorne", "Marchetti")}", "1925") == ["Chrysalba picta"]

test "the page says why an author made it set a clear year aside" {
  written = Label { name: "Noctivella obscura Marchetti", date: "1960" }
  expect pins_in_words(trace_published(written), written.date)
    == "The name wasn’t in use in that author’s sense in 1960, "
      + "so every meaning that *Noctivella obscura* has had is followed."
}

test "a span leaves every candidate, however briefly it's written" {
  expect could_be("Aurelissa picta", each("1923-5", "1923/4", "vii.1934-5")) == four_jewels
  expect could_be("Guttella argus", "1998-02") == could_be("Guttella argus", "1998-2002")
}

test "a name with a question mark isn't traced as if it were sure" {
  name = each("Aurelissa picta?", "?Aurelissa picta", "Aurelissa (?) picta")
  expect trace_label(Label { name, date: "1925" })?.binomial is none
}

test "every abbreviation is offered the names that it could stand for, and no others" {
  set_time_limit(2m)
  var abbreviations = Set<(Text, Text)>()
  for concept in fauna.history.concepts {
    (genus, epithet) = (concept.name.genus.name, concept.name.epithet)
    abbreviations.add((genus, epithet.first_bytes(1)))
    abbreviations.add((genus.first_bytes(1), epithet.first_bytes(1)))
    abbreviations.add((genus.first_bytes(1), epithet.first_bytes(epithet.size - 1)))
  }

  for (first, second) in abbreviations {
    // Some catalogs put the epithet first.
    meant = fauna.history.concepts
      .map(concept => concept.name)
      .filter(
        name => (name.genus.name.starts_with(first) and name.epithet.starts_with(second))
          or (name.genus.name.starts_with(second) and name.epithet.starts_with(first))
      )

    typed = "{first}. {second}."
    expect (typed, Set.of(suggestions(typed, binomials)))
      == (typed, Set.of(meant.map(name => name.binomial())))
  }
}

test "a specimen isn't said to have been filed by a meaning that its label may not have had" {
  written = Label { name: "Aurelissa insularis", evidence: [:markings(:stripes)] }
  traced = trace_published(written)
  expect headline(traced) == "Today it is *Aurelissa montana*"
  expect filing_line(traced, 1930) == "In 1930, it would have been filed under *Aurelissa montana*."
}

test "evidence may mix the forms of a variable species" {
  written = Label { name: "Aurelissa vidua", evidence: [:shape(:oval), :head(:horn)] }
  expect headline(trace_published(written)) == "Today it is *Taurella rex*"
}

test "a date that could be a span, or whose year isn't set off, leaves every candidate" {
  expect could_be("Aurelissa picta", each("1925 July 30", "Aug1925", "1925-")) == four_jewels
}

// Returns what each suggestion of one name would put in place of the typed text.
fn picks(typed: Str, binomial: Str) -> List<Text> {
  offers_for(fauna.history, binomials, typed)
    .filter(offer => offer.binomial == binomial)
    .map(offer => corrected(typed, offer))
}

fn authors_of(binomial: Str) -> List<Author> {
  uses = fauna.history.concepts.filter(concept => concept.name.binomial() == binomial)
  Set.of(uses.map(concept => concept.name.author)).keys()
}

// Cuts an author's name short at each letter, and leaves out each letter.
fn miscopied(author: Str) -> List<Text> {
  List.filled_by(author.size - 1, at => "{author.first_bytes(at + 1)}.")
    + List.filled_by(author.size, at => "{author.first_bytes(at)}{author[at + 1..]}")
}

const ways_to_write: List<Text> = [
  "GENUS EPITHET", "G. EPITHET", "EPITHET", "EPITHET GENUS", "GENUS EPITHET?", "cf. GENUS EPITHET",
  "GENUS cf. EPITHET", "GENUSs EPITHET", "Aurelissa EPITHET",
]

fn written_as(way: Str, binomial: Str) -> Text {
  [genus, epithet] = binomial.words().list() else panic("a binomial has two words")
  way.replace("EPITHET", epithet).replace("GENUS", genus).replace("G.", "{genus.first_bytes(1)}.")
}

test "however its author is miscopied, a label is offered its own sense, and no pick guesses one" {
  set_time_limit(2m)
  way = each(ways_to_write)
  for name in Set.of(fauna.history.concepts.map(concept => concept.name)) {
    authors = authors_of(name.binomial())
    if authors.size == 1 { continue }
    stranger = Author.all.first_where(author => not authors.has(author)) else panic("all coined it")
    for author in miscopied(name.author.label) + [stranger.label, "Маркетти", "N.", "O."] {
      // "obscura N." is just the name, with its epithet first.
      if way == "EPITHET" and author == "N." { continue }
      for citation in [author, "({author}, {name.year})"] {
        typed = "{written_as(way, name.binomial())} {citation}"
        offered = picks(typed, name.binomial())
        expect (typed, offered) == (typed, authors.map(one => "{name.binomial()} {one.label}"))
        for date in ["1900", "1925", "1941", "1960"] {
          pins = offered.flat_map(pick => trace_label(Label { name: pick, date })?.pins else [])
          expect pins.any(id => concept_of(id).name == name)
        }
      }
    }
  }
}

test "a label whose author isn't in doubt is offered its name once, with any author that it cites" {
  set_time_limit(2m)
  for binomial in binomials {
    authors = authors_of(binomial)
    if authors.size == 1 {
      expect picks("{binomial} {authors[0].label.first_bytes(2)}.", binomial) == [binomial]
      continue
    }

    for typed in ways_to_write.map(way => written_as(way, binomial)) {
      expect (typed, picks(typed, binomial)) == (typed, [binomial])
      for author in authors {
        expect picks("{typed} {author.label}, 1930", binomial) == ["{binomial} {author.label}"]
      }
    }
  }
}

test "a short list never has one of a name's authors without the other" {
  offered = offers_for(fauna.history, binomials, "Noctivella Voss", max_names: each(1..=50))
  expect offered.count(offer => offer.binomial == "Noctivella obscura") is 0 | 2
}

test "a year after a shared name may be its author's, but a sign or a missing space isn't" {
  obscura = "Noctivella obscura"
  expect picks(each("N. obscura, 1930", "Noctivellaobscura M."), obscura).size == 2
  expect picks(each("N. obscura ♀", "Noctivellaobscura", "12 N. obscura", "obscura N."), obscura)
    == [obscura]
}
