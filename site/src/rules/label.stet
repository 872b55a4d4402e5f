// Reads what a curator copies from a specimen's label.
import text_search
import ./features { Facet, Feature }
import ./names { Author }

pub data Label { name: Text, date: Text = "", evidence: List<Feature> = [] }

// A specimen has one state of each facet, so a new observation replaces the last.
pub fn Label.observing(self, facet: Facet, clue: Feature?) -> Label {
  var evidence = @evidence.filter(other => other.facet() != facet)
  if clue is some(seen) and facet.is_observable() { evidence.push(seen) }
  Label { ..self, evidence }
}

const max_typos = 3

// This is longer than any name, and keeps a pasted page of text from stalling the suggestions.
const max_compared_bytes = 60

fn words_of(text: Str) -> List<Text> {
  var spaced = ""
  for letter in text_search.fold(text).chars {
    spaced.push_char(if letter is 'a'..='z' | '0'..='9' { letter } else { ' ' })
  }

  var words = List<Text>()
  for word in spaced.words() { words.push(word) }

  words
}

// An author and a year after a name are often miscopied, so they rule nothing out.
fn name_words(text: Str) -> List<Text> {
  words_of(text).filter(word => word.to_int() is none and Author.from_name(word) is none)
}

// This never guesses. A name that's abbreviated, misspelled or qualified only gets suggestions.
pub fn read_name(text: Str, binomials: [Text]) -> Text? {
  wanted = name_words(text).join(" ")
  binomials.first_where(binomial => binomial.equals_no_case_ascii(wanted))
}

// Returns the names that the text begins or abbreviates, or else those that are spelled like it.
pub fn suggestions(text: Str, binomials: [Text]) -> List<Text> {
  typed = name_words(text)
  if typed.is_empty() { return [] }
  begun = binomials.filter(binomial => {
    words = words_of(binomial)
    typed.all(start => words.any(word => word.starts_with(start)))
  })

  if not begun.is_empty() { return begun }

  wanted = typed.join(" ").first_bytes(max_compared_bytes)
  binomials
    .filter(
      binomial => typed.has(binomial.cut(' ').1 else "") or typos(wanted, binomial) <= max_typos
    )
    .sorted_by(binomial => typos(wanted, binomial))
}

// This is the Levenshtein distance from the name in lower case.
fn typos(typed: Str, binomial: Str) -> Int {
  name = binomial.lower_ascii()
  var row = List.filled_by(name.size + 1, length => length)
  for i, letter in typed.bytes {
    var next: List<Int> = [i + 1]
    for j, other in name.bytes {
      next.push(min(min(next[j], row[j + 1]) + 1, row[j] + if letter == other { 0 } else { 1 }))
    }

    row = next
  }

  row[name.size]
}

// Finds the year in a date such as "14.vii.1923". A span of years has no single one, and a year
// after `present` has to be a slip.
pub fn read_year(date: Str, present: Int) -> Int? {
  numbers = words_of(date).filter_map(word => word.to_int())
  [year] = numbers.filter(number => number >= 1000) else return none
  is_span = numbers.size == 2 and numbers[0] == year and numbers[1] > year % 100
  if is_span or year > present { none } else { year }
}
