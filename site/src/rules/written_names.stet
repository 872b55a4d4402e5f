// Reads the name on a label, and any author that it cites.
import text_search
import ./names { Author }

pub fn words_of(text: Str) -> List<Text> {
  var spaced = ""
  for letter in text_search.fold(text).chars {
    spaced.push_char(if letter is 'a'..='z' | '0'..='9' { letter } else { ' ' })
  }

  var words = List<Text>()
  for word in spaced.words() { words.push(word) }

  words
}

// An author and a year after a name are often miscopied, so they rule nothing out.
pub fn name_words(text: Str) -> List<Text> {
  words_of(text).filter(word => word.to_int() is none and Author.from_name(word) is none)
}

pub fn cites(text: Str, author: Author) -> Bool { words_of(text).has(author.name) }

// This never guesses. A name that's abbreviated, misspelled or qualified only gets suggestions.
pub fn read_name(text: Str, binomials: [Text]) -> Text? {
  claim if result is some(name) { binomials.has(name) }

  if not text_search.fold(text).chars.all(belongs_in_a_name) { return none }
  wanted = name_words(text).join(" ")
  binomials.first_where(binomial => binomial.equals_no_case_ascii(wanted))
}

// These spell a name, its citation and the specimen's sex. Any other, such as "?", may be a doubt.
fn belongs_in_a_name(mark: Char) -> Bool {
  mark is 'a'..='z' | '0'..='9' or mark.is_space() or ".,;:()&-♀♂".contains("{mark}")
}
