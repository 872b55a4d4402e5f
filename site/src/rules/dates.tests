test "a year is found in the usual ways of writing a date" {
  expect read_year(each("1923", "14.vii.1923", "1923-07-14", "1923-07", "July 14, 1923"), 2027)
    == 1923
}

test "a date without one clear year has none" {
  expect read_year(each("", "14.vii.23", "1920s", "1921-1923", "1921–23", "2028", "19233"), 2027)
    is none
}

test "a closing stop, a joined day and month, or pasted characters leave a year clear" {
  expect read_year(
    each(
      " 14.VII.1923. ",
      "1923 Sept.,",
      "1923 .",
      "3rdAug 1923",
      "Aug3, 1923",
      "14\u{2011}Ⅶ\u{a0}1923",
    ),
    2027,
  ) == 1923
}

test "a span has no clear year, even if it's open or has a month" {
  expect read_year(
    each("1923-", "-1923", "1923/", "1923...", "1905-07", "7/1923-25", "vi-vii.1923", "1999-00"),
    2027,
  ) is none
}

test "a month after the year leaves it clear, if it can't end a short span" {
  expect read_year(each("1923-2", "1923-05", "1923.5", "1923-5-14", "1923-v", "5-1923"), 2027)
    == 1923
}

test "a number or a numeral that can't be a day or a month makes a date unclear" {
  expect read_year(
    each(
      "c. 1923",
      "xiii.1923",
      "32.vii.1923",
      "13/13/1923",
      "147 1923",
      "007 1923",
      "1st 2nd 1923",
    ),
    2027,
  ) is none
}

expect read_year("2027", 2027) == 2027
expect read_year(each("0923", "01923", "July1923", "1923 July 30"), 2027) is none
