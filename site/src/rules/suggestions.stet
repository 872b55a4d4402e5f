// Suggests what a name that no monograph has could stand for, and puts the chosen one in its place.
import text_search
import unicode
import ./history { History }
import ./names { Author }
import ./trace { meanings }
import ./written_names { cites, name_words, words_of }

const max_typos = 3

// This is longer than any name, and keeps a pasted page of text from stalling the suggestions.
const max_compared_bytes = 60

// A suggestion as it's offered. It has an author if picking it also says whose name is meant.
pub data Offer { binomial: Text, author: Author? = none }

// The limit counts names, so that it never leaves just one of a name's authors.
pub fn offers_for(
  history: History,
  binomials: [Text],
  text: Str,
  max_names: Int? = none,
) -> List<Offer> {
  suggestions(text, binomials)
    .first_items(max_names else binomials.size)
    .flat_map(binomial => offers(history, text, binomial))
}

// Returns the names that the text begins or abbreviates, or else those that are spelled like it.
pub fn suggestions(text: Str, binomials: [Text]) -> List<Text> {
  typed = name_words(text)
  if typed.is_empty() { return [] }

  // A word that looks like an author may be most of an epithet, as "marchetti" is.
  for words in [words_of(text), typed] {
    begun = binomials.filter(binomial => is_begun_by(binomial, words))
    if not begun.is_empty() { return begun }
  }

  wanted = typed.join(" ").first_bytes(max_compared_bytes)
  binomials
    .filter(binomial => typed.has(words_of(binomial)[1]) or typos(wanted, binomial) <= max_typos)
    .sorted_by(binomial => typos(wanted, binomial))
}

// Each typed word has to begin a word of its own, in either order.
fn is_begun_by(binomial: Str, typed: [Text]) -> Bool {
  [genus, epithet] = words_of(binomial) else panic("a binomial has two words")
  match typed {
    [only] => genus.starts_with(only) or epithet.starts_with(only)
    [first, second] => (genus.starts_with(first) and epithet.starts_with(second))
      or (genus.starts_with(second) and epithet.starts_with(first))
    else => false
  }
}

// This is the Levenshtein distance from the name in lower case.
fn typos(typed: Str, binomial: Str) -> Int {
  name = binomial.lower_ascii()
  var row = List.filled_by(name.size + 1, length => length)
  for i, letter in typed.bytes {
    var next: List<Int> = [i + 1]
    for j, other in name.bytes {
      next.push(min(min(next[j], row[j + 1]) + 1, row[j] + if letter == other { 0 } else { 1 }))
    }

    row = next
  }

  row[name.size]
}

// Returns the ways to offer a suggested name. Words after it may be an author who's abbreviated or
// misspelled, so if that could matter, the curator is asked which.
fn offers(history: History, text: Str, binomial: Str) -> List<Offer> {
  // A name is only offered bare if it has one author, or the label cites one or says nothing more.
  claim every one in history.concepts {
    every other in history.concepts {
      if one.name.binomial() == binomial
          and other.name.binomial() == binomial
          and one.name.author != other.name.author
          and has_words_after(text, binomial)
          and every cited in history.concepts {
            cited.name.binomial() != binomial or not cites(text, cited.name.author)
          } {
        result.has(Offer { binomial, author: one.name.author })
          and not result.has(Offer { binomial })
      }
    }
  }

  authors = authors_of(history, binomial)
  is_in_doubt = authors.size > 1
    and has_words_after(text, binomial)
    and not authors.any(author => cites(text, author))
  if is_in_doubt { authors.map(author => Offer { binomial, author }) } else { [Offer { binomial }] }
}

fn authors_of(history: History, binomial: Str) -> List<Author> {
  claim result.all_distinct(author => author)
  claim every author: Author {
    result.has(author) == any concept in history.concepts {
      concept.name.binomial() == binomial and concept.name.author == author
    }
  }

  uses = meanings(history, binomial, none)
  Set.of(uses.map(id => history.concepts[id].name.author)).keys()
}

// Whether a word in any script, or a number, follows those that stand for a suggested name.
fn has_words_after(text: Str, binomial: Str) -> Bool {
  folded = text_search.fold(text)
  typed = unicode
    .split_where(folded, mark => not unicode.is_letter(mark) and not mark.is_digit())
    .filter(word => word != "")
  [genus, epithet] = words_of(binomial) else panic("a binomial has two words")

  // The name ends at its epithet, or else is one word. The genus may follow a first word, though.
  at = typed.find_where(word => stands_for(word, epithet)) else 0
  is_reversed = at == 0 and typed.size > 1 and stands_for(typed[1], genus)
  typed.size > if is_reversed { 2 } else { at + 1 }
}

fn stands_for(word: Str, part: Str) -> Bool {
  part.starts_with(word) or typos(word.first_bytes(max_compared_bytes), part) <= max_typos
}

// Puts an offer in place of the typed name. If it has no author of its own, any that's cited is
// kept, who may tell namesakes apart.
pub fn corrected(text: Str, offer: Offer) -> Text {
  binomial = offer.binomial
  if offer.author is some(author) { return "{binomial} {author.label}" }
  cited = Author.all.filter(author => cites(text, author) and not binomial.contains(author.name))
  binomial + cited.map(author => " {author.label}").join("")
}
