// Reads what a curator copies from a specimen's label.
import text_search
import time
import unicode
import ./features { Facet, Feature }
import ./names { Author }

pub data Label {
  name: Text,
  date: Text = "",
  evidence: List<Feature> = [],
  allows_older_books: Bool = false,
}

// A specimen has one state of each facet, so a new observation replaces the last.
pub fn Label.observing(self, facet: Facet, clue: Feature?) -> Label {
  claim identical(Label { ..result, evidence: @evidence }, self)
  claim every other: Feature {
    result.evidence.has(other)
      == ((clue == other and facet is not :genus | :author)
        or (@evidence.has(other) and other.facet() != facet))
  }

  claim if describes_one_specimen(@evidence) and (clue is none or clue?.facet() == facet) {
    describes_one_specimen(result.evidence)
  }

  var evidence = @evidence.filter(other => other.facet() != facet)
  if clue is some(seen) and facet.is_observable() { evidence.push(seen) }
  Label { ..self, evidence }
}

pub spec fn describes_one_specimen(evidence: [Feature]) -> Bool {
  evidence.all_distinct(clue => clue.facet())
    and every clue in evidence { clue.facet() is not :genus | :author }
}

// Observes each clue in turn.
pub fn Label.new(name: Str, date: Str, clues: [Feature]) -> Label {
  claim result.name == name and result.date == date
  claim describes_one_specimen(result.evidence)
  claim if describes_one_specimen(clues) { result.evidence == clues }

  var written = Label { name, date }
  for clue in clues { written = written.observing(clue.facet(), clue) }

  written
}

const max_typos = 3

// This is longer than any name, and keeps a pasted page of text from stalling the suggestions.
const max_compared_bytes = 60

fn words_of(text: Str) -> List<Text> {
  var spaced = ""
  for letter in text_search.fold(text).chars {
    spaced.push_char(if letter is 'a'..='z' | '0'..='9' { letter } else { ' ' })
  }

  var words = List<Text>()
  for word in spaced.words() { words.push(word) }

  words
}

// An author and a year after a name are often miscopied, so they rule nothing out.
fn name_words(text: Str) -> List<Text> {
  words_of(text).filter(word => word.to_int() is none and Author.from_name(word) is none)
}

pub fn cites(text: Str, author: Author) -> Bool { words_of(text).has(author.name) }

// This never guesses. A name that's abbreviated, misspelled or qualified only gets suggestions.
pub fn read_name(text: Str, binomials: [Text]) -> Text? {
  claim if result is some(name) { binomials.has(name) }

  if not text_search.fold(text).chars.all(belongs_in_a_name) { return none }
  wanted = name_words(text).join(" ")
  binomials.first_where(binomial => binomial.equals_no_case_ascii(wanted))
}

// These spell a name, its citation and the specimen's sex. Any other, such as "?", may be a doubt.
fn belongs_in_a_name(mark: Char) -> Bool {
  mark is 'a'..='z' | '0'..='9' or mark.is_space() or ".,;:()&-♀♂".contains("{mark}")
}

// Returns the names that the text begins or abbreviates, or else those that are spelled like it.
pub fn suggestions(text: Str, binomials: [Text]) -> List<Text> {
  typed = name_words(text)
  if typed.is_empty() { return [] }

  // A word that looks like an author may be most of an epithet, as "marchetti" is.
  for words in [words_of(text), typed] {
    begun = binomials.filter(binomial => is_begun_by(binomial, words))
    if not begun.is_empty() { return begun }
  }

  wanted = typed.join(" ").first_bytes(max_compared_bytes)
  binomials
    .filter(binomial => typed.has(words_of(binomial)[1]) or typos(wanted, binomial) <= max_typos)
    .sorted_by(binomial => typos(wanted, binomial))
}

// A suggestion as it's offered. It has an author if picking it also says whose name is meant.
pub data Offer { binomial: Text, author: Author? = none }

// Puts an offer in place of the typed name. If it has no author of its own, any that's cited is
// kept, who may tell namesakes apart.
pub fn corrected(text: Str, offer: Offer) -> Text {
  binomial = offer.binomial
  if offer.author is some(author) { return "{binomial} {author.label}" }
  cited = Author.all.filter(author => cites(text, author) and not binomial.contains(author.name))
  binomial + cited.map(author => " {author.label}").join("")
}

// Whether a word in any script, or a number, follows those that stand for a suggested name.
pub fn has_words_after(text: Str, binomial: Str) -> Bool {
  folded = text_search.fold(text)
  typed = unicode
    .split_where(folded, mark => not unicode.is_letter(mark) and not mark.is_digit())
    .filter(word => word != "")
  [genus, epithet] = words_of(binomial) else panic("a binomial has two words")

  // The name ends at its epithet, or else is one word. The genus may follow a first word, though.
  at = typed.find_where(word => stands_for(word, epithet)) else 0
  is_reversed = at == 0 and typed.size > 1 and stands_for(typed[1], genus)
  typed.size > if is_reversed { 2 } else { at + 1 }
}

fn stands_for(word: Str, part: Str) -> Bool {
  part.starts_with(word) or typos(word.first_bytes(max_compared_bytes), part) <= max_typos
}

// Each typed word has to begin a word of its own, in either order.
fn is_begun_by(binomial: Str, typed: [Text]) -> Bool {
  [genus, epithet] = words_of(binomial) else panic("a binomial has two words")
  match typed {
    [only] => genus.starts_with(only) or epithet.starts_with(only)
    [first, second] => (genus.starts_with(first) and epithet.starts_with(second))
      or (genus.starts_with(second) and epithet.starts_with(first))
    else => false
  }
}

// This is the Levenshtein distance from the name in lower case.
fn typos(typed: Str, binomial: Str) -> Int {
  name = binomial.lower_ascii()
  var row = List.filled_by(name.size + 1, length => length)
  for i, letter in typed.bytes {
    var next: List<Int> = [i + 1]
    for j, other in name.bytes {
      next.push(min(min(next[j], row[j + 1]) + 1, row[j] + if letter == other { 0 } else { 1 }))
    }

    row = next
  }

  row[name.size]
}

// Finds the clear year in a date such as "14.vii.1923". All the rest has to be a day and a month,
// since any other word or mark may qualify the year. A year after `present` has to be a slip.
pub fn read_year(date: Str, present: Int) -> Int? {
  claim if result is some(year) { 1000 <= year <= present }
  claim if date == "" { result is none }

  if date.is_empty() { return none }
  parts = try date_parts(date)
  at = try parts.find_where(part => part.size == 4 and part.parse_digits(10) is not none)
  year = try parts[at].parse_digits(10)
  (before, after) = (parts[..at], parts[at + 1..])
  is_span = could_end_a_span(year, after)
    or (after is [end] and has_tie_after(date, parts[at]) and could_end_a_short_span(year, end))
  is_clear = is_at_most_day_and_month(before + after) and not is_span
  if is_clear and 1000 <= year <= present { year } else { none }
}

// Splits a date at its separators, and keeps every other mark. Returns none if it's open at one
// end, as "1925-" is, though it may close with a full stop or a comma.
fn date_parts(date: Str) -> List<Text>? {
  unclosed = unicode.trim(date).trim_suffix(",").trim_suffix(".")
  parts = unicode.split_where(unicode.trim(unclosed), is_separator)
  if parts.first() == "" or parts.last() == "" { return none }
  parts.filter(part => part != "").map(part => text_search.fold(part))
}

fn is_separator(mark: Char) -> Bool { mark.is_space() or mark is '.' | ',' or is_tie(mark) }

// These join the ends of a span, as well as the parts of a date. The last two are Unicode's
// hyphens. Its dashes are left out, since they only mark a span.
fn is_tie(mark: Char) -> Bool { mark is '/' | '-' | '\u{2010}' | '\u{2011}' }

fn has_tie_after(date: Str, year: Str) -> Bool {
  text_search.fold(date).cut_text(year).1 is some(rest) and rest.chars.any(is_tie)
}

// "1923-25" is a span of years, and "1905-07" may be one.
fn could_end_a_span(year: Int, after: [Text]) -> Bool {
  [end] = after.filter_map(part => part.parse_digits(10)) else return false
  end > year % 100
}

// "1923-5" and "1998-02" may be spans too. "1923-07" is taken for a month, since 2007 is far off.
fn could_end_a_short_span(year: Int, end: Str) -> Bool {
  number = end.parse_digits(10) else return false
  if end.size == 1 { return number > year % 10 }
  not is_month(end) or 1 <= (number - year).floor_mod(100) <= 10
}

fn is_at_most_day_and_month(parts: [Text]) -> Bool {
  match parts {
    [] => true
    [only] => is_day(only) or is_month(only) or is_joined_day_and_month(only)
    [first, second] => are_day_and_month(first, second)
    else => false
  }
}

fn are_day_and_month(first: [u8], second: [u8]) -> Bool {
  (is_day(first) and is_month(second)) or (is_month(first) and is_day(second))
}

// "14vii" needs no separator, but "147" is just one number.
fn is_joined_day_and_month(part: [u8]) -> Bool {
  part.parse_digits(10) is none
    and any cut in 1..part.size { are_day_and_month(part[..cut], part[cut..]) }
}

fn is_day(part: [u8]) -> Bool {
  ["", "st", "nd", "rd", "th"].any(
    ending => part.strip_suffix(ending) is some(digits) and is_number_up_to(digits, 31)
  )
}

const month_numerals: List<Text> = [
  "i", "ii", "iii", "iv", "v", "vi", "vii", "viii", "ix", "x", "xi", "xii",
  "ⅰ", "ⅱ", "ⅲ", "ⅳ", "ⅴ", "ⅵ", "ⅶ", "ⅷ", "ⅸ", "ⅹ", "ⅺ", "ⅻ",
]

const month_names: List<Text> = time.month_names.map(name => name.lower_ascii())

const month_words: List<Text> =
  month_numerals + month_names + month_names.map(name => "{name.first_bytes(3)}") + ["sept"]

fn is_month(part: [u8]) -> Bool {
  is_number_up_to(part, 12) or month_words.any(word => word.bytes == part)
}

fn is_number_up_to(digits: [u8], last: Int) -> Bool {
  digits.size <= 2 and digits.parse_digits(10) is some(number) and 1 <= number <= last
}
