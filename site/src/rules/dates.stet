// Finds the year in the date on a label, if it has a clear one.
import text_search
import time
import unicode

// Finds the clear year in a date such as "14.vii.1923". All the rest has to be a day and a month,
// since any other word or mark may qualify the year. A year after `present` has to be a slip.
pub fn read_year(date: Str, present: Int) -> Int? {
  claim if result is some(year) { 1000 <= year <= present }
  claim if date == "" { result is none }

  if date.is_empty() { return none }
  parts = try date_parts(date)
  at = try parts.find_where(part => part.size == 4 and part.parse_digits(10) is not none)
  year = try parts[at].parse_digits(10)
  (before, after) = (parts[..at], parts[at + 1..])
  is_span = could_end_a_span(year, after)
    or (after is [end] and has_tie_after(date, parts[at]) and could_end_a_short_span(year, end))
  is_clear = is_at_most_day_and_month(before + after) and not is_span
  if is_clear and 1000 <= year <= present { year } else { none }
}

// Splits a date at its separators, and keeps every other mark. Returns none if it's open at one
// end, as "1925-" is, though it may close with a full stop or a comma.
fn date_parts(date: Str) -> List<Text>? {
  unclosed = unicode.trim(date).trim_suffix(",").trim_suffix(".")
  parts = unicode.split_where(unicode.trim(unclosed), is_separator)
  if parts.first() == "" or parts.last() == "" { return none }
  parts.filter(part => part != "").map(part => text_search.fold(part))
}

fn is_separator(mark: Char) -> Bool { mark.is_space() or mark is '.' | ',' or is_tie(mark) }

// These join the ends of a span, as well as the parts of a date. The last two are Unicode's
// hyphens. Its dashes are left out, since they only mark a span.
fn is_tie(mark: Char) -> Bool { mark is '/' | '-' | '\u{2010}' | '\u{2011}' }

fn has_tie_after(date: Str, year: Str) -> Bool {
  text_search.fold(date).cut_text(year).1 is some(rest) and rest.chars.any(is_tie)
}

// "1923-25" is a span of years, and "1905-07" may be one.
fn could_end_a_span(year: Int, after: [Text]) -> Bool {
  [end] = after.filter_map(part => part.parse_digits(10)) else return false
  end > year % 100
}

// "1923-5" and "1998-02" may be spans too. "1923-07" is taken for a month, since 2007 is far off.
fn could_end_a_short_span(year: Int, end: Str) -> Bool {
  number = end.parse_digits(10) else return false
  if end.size == 1 { return number > year % 10 }
  not is_month(end) or 1 <= (number - year).floor_mod(100) <= 10
}

fn is_at_most_day_and_month(parts: [Text]) -> Bool {
  match parts {
    [] => true
    [only] => is_day(only) or is_month(only) or is_joined_day_and_month(only)
    [first, second] => are_day_and_month(first, second)
    else => false
  }
}

fn are_day_and_month(first: [u8], second: [u8]) -> Bool {
  (is_day(first) and is_month(second)) or (is_month(first) and is_day(second))
}

// "14vii" needs no separator, but "147" is just one number.
fn is_joined_day_and_month(part: [u8]) -> Bool {
  part.parse_digits(10) is none
    and any cut in 1..part.size { are_day_and_month(part[..cut], part[cut..]) }
}

fn is_day(part: [u8]) -> Bool {
  ["", "st", "nd", "rd", "th"].any(
    ending => part.strip_suffix(ending) is some(digits) and is_number_up_to(digits, 31)
  )
}

const month_numerals: List<Text> = [
  "i", "ii", "iii", "iv", "v", "vi", "vii", "viii", "ix", "x", "xi", "xii",
  "ⅰ", "ⅱ", "ⅲ", "ⅳ", "ⅴ", "ⅵ", "ⅶ", "ⅷ", "ⅸ", "ⅹ", "ⅺ", "ⅻ",
]

const month_names: List<Text> = time.month_names.map(name => name.lower_ascii())

const month_words: List<Text> =
  month_numerals + month_names + month_names.map(name => "{name.first_bytes(3)}") + ["sept"]

fn is_month(part: [u8]) -> Bool {
  is_number_up_to(part, 12) or month_words.any(word => word.bytes == part)
}

fn is_number_up_to(digits: [u8], last: Int) -> Bool {
  digits.size <= 2 and digits.parse_digits(10) is some(number) and 1 <= number <= last
}
