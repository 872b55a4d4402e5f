// Draws dates as collectors write them, with and without a doubt, and traces labels that bear them.
import unicode
import ../rules/dates { read_year }
import ../rules/label { Label }
import ../rules/tracing { Tracing }
import ./fauna { fauna }
import ./real_labels { could_be, trace_published }
import ./tangles { Tangle }

table Month | numeral: Str | short: Str {
  january   | "i"          | "jan"
  february  | "ii"         | "feb"
  march     | "iii"        | "mar"
  april     | "iv"         | "apr"
  may       | "v"          | "may"
  june      | "vi"         | "jun"
  july      | "vii"        | "jul"
  august    | "viii"       | "aug"
  september | "ix"         | "sep"
  october   | "x"          | "oct"
  november  | "xi"         | "nov"
  december  | "xii"        | "dec"
}

table Gap | mark: Str {
  space   | " "
  stop    | "."
  comma   | ", "
  slash   | "/"
  hyphen  | "-"
}

type Year = Int where 1890 <= it <= 2027
type Day = Int where 1 <= it <= 31
type DayStyle = left_out | number | ordinal
type MonthStyle = left_out | number | padded | numeral | name | short
type Order = day_first | month_first | year_first

data WrittenDate {
  year: Year,
  month: Month,
  day: Day,
  month_style: MonthStyle,
  day_style: DayStyle,
  order: Order,
  gap: Gap,
  is_in_capitals: Bool,
}

table ending(day: Day) -> Str {
  1 or 21 or 31 => "st"
  2 or 22       => "nd"
  3 or 23       => "rd"
  else          => "th"
}

fn WrittenDate.parts(self) -> List<Text> {
  day: Text = match @day_style {
    :left_out => ""
    :number => "{@day}"
    :ordinal => "{@day}{ending(@day)}"
  }

  month: Text = match @month_style {
    :left_out => ""
    :number => "{Int(@month) + 1}"
    :padded => (Int(@month) + 1).zero_pad(2)
    :numeral => @month.numeral
    :name => @month.name
    :short => "{@month.short}."
  }

  parts = match @order {
    :day_first => [day, month, "{@year}"]
    :month_first => [month, day, "{@year}"]
    :year_first => ["{@year}", month, day]
  }

  parts
    .filter(part => part != "")
    .map(part => if @is_in_capitals { part.upper_ascii() } else { part })
}

// A lone number after the year, as in "1905-07", may be a later year.
fn WrittenDate.could_be_a_span(self) -> Bool {
  [_, number] = @parts().filter_map(part => part.to_int()) else return false
  @order == :year_first and (@year / 100 * 100 + number > @year or @spells_a_span())
}

fn WrittenDate.spells_a_span(self) -> Bool {
  [_, end] = @parts() else return false
  @gap is :slash | :hyphen
    and any last in @year + 1..=@year + 100 { span_ends(@year, last).has(end) }
}

// Lists the ways to write a span's last year. A long span into the next century, as "1923-07" would
// be, can't be told from a year and a month.
fn span_ends(first: Int, last: Int) -> List<Text> {
  var ends: List<Text> = ["{last}"]
  if first / 10 == last / 10 { ends.push("{last % 10}") }
  passes_for_a_month = first / 100 < last / 100 and last - first > 10 and 1 <= last % 100 <= 12
  if not passes_for_a_month { ends.push((last % 100).zero_pad(2)) }
  ends
}

fn expect_traced_as(tangle: Tangle, date: Str, year: Int?) {
  traced = trace_published(Label { name: tangle.binomial, date })
  expect (date, traced.dated) == (date, year)
  expect traced == Tracing(fauna.history, tangle.binomial, year, [])
}

// Puts the doubt before and after each part of the date in turn.
fn expect_unclear_with(tangle: Tangle, date: WrittenDate, doubt: Str, gap: Str) {
  for i, part in date.parts() {
    for doubted in ["{doubt}{gap}{part}", "{part}{gap}{doubt}"] {
      var parts = date.parts()
      parts[i] = doubted
      expect_traced_as(tangle, parts.join(date.gap.mark), none)
    }
  }
}

test "a plain date is traced by its year" (tangle: Tangle, dates: List<WrittenDate>) {
  for date in dates {
    year: Int? = if date.could_be_a_span() { none } else { date.year }
    expect_traced_as(tangle, date.parts().join(date.gap.mark), year)
  }
}

type Letter = u8 where 'a' <= it <= 'z'
type Word = List<Letter> where 1 <= it.size <= 8

test "a date with any other word is traced as undated" (
  tangle: Tangle,
  date: WrittenDate,
  letters: Word,
) {
  word = letters.map(letter => "{Char(letter)}").join("")
  if Month.all.any(month => [month.name, month.numeral, month.short, "sept"].has(word)) { return }
  expect_unclear_with(tangle, date, word, date.gap.mark)
}

test "a date with any other mark is traced as undated" (
  tangle: Tangle,
  date: WrittenDate,
  drawn: Text,
) {
  for mark in "?~<[)'–…˜{drawn}".chars {
    if unicode.is_punctuation_or_symbol(mark) and not ".,/-\u{2010}\u{2011}".contains("{mark}") {
      expect_unclear_with(tangle, date, "{mark}", "")
      expect_unclear_with(tangle, date, "{mark}", " ")
    }
  }
}

test "a date with a second year is traced as undated" (
  tangle: Tangle,
  date: WrittenDate,
  other: Year,
) {
  expect_unclear_with(tangle, date, "{other}", date.gap.mark)
}

test "a date with more than a day and a month is traced as undated" (
  tangle: Tangle,
  date: WrittenDate,
  other: Day,
) {
  if date.parts().size == 3 { expect_unclear_with(tangle, date, "{other}", date.gap.mark) }
}

test "a span has no clear year, however its end is shortened" {
  set_time_limit(2m)
  (month, joint) = each(("", "-"), ("", "/"), ("vii.", " - "), ("7/", "\u{2011}"))
  for first in 1890..2027 {
    for last in first + 1..=2027 {
      for end in span_ends(first, last) {
        span = "{month}{first}{joint}{end}"
        expect (span, read_year(span, 2027)) == (span, none)
      }
    }
  }
}

const four_jewels: List<Text> = [
  "Chrysalba picta",
  "Aurelissa montana",
  "Aurelissa insularis",
  "Aurelissa fumosa",
]

test "a date with a clear year follows that year's meaning alone" {
  date = each(
    "1925",
    "14.vii.1925",
    "14/7/1925",
    "1925-07-14",
    "July 14, 1925",
    "Sept. 1925",
    "3rd Aug 1925",
  )
  expect could_be("Aurelissa picta", date) == ["Chrysalba picta"]
}

test "an approximate date leaves every candidate" {
  expect could_be("Aurelissa picta", each("before 1925", "pre-1925", "<1925")) == four_jewels
}

test "a guessed date leaves every candidate" {
  expect could_be("Aurelissa picta", each("ca. 1923", "~1923", "1925?", "[1925]", "1930's"))
    == four_jewels
}

test "an approximate date follows a name's later meanings too" {
  expect could_be("Noctivella obscura", "after 1925")
    == ["Noctivella obscura", "Filivora marchettii", "Filivora lucerna"]
}

test "a span of years leaves every candidate" {
  expect could_be("Aurelissa picta", each("1923-25", "1923–1925")) == four_jewels
}

test "a span leaves every candidate, however briefly it's written" {
  expect could_be("Aurelissa picta", each("1923-5", "1923/4", "vii.1934-5")) == four_jewels
  expect could_be("Guttella argus", "1998-02") == could_be("Guttella argus", "1998-2002")
}

test "a date that could be a span, or whose year isn't set off, leaves every candidate" {
  expect could_be("Aurelissa picta", each("1925 July 30", "Aug1925", "1925-")) == four_jewels
}
