import unicode
import ./samples { known }
import ./suggestions { suggestions }

test "a name is read whatever its case, spacing, accents and author" {
  expect read_name(
    each("Aurelissa picta", " aurélissa  PICTA ", "Aurelissa picta (Voss, 1911)"),
    known,
  ) == "Aurelissa picta"
}

test "a doubtful name isn't guessed" {
  expect read_name(
    each("", "picta", "A. picta", "Aurelissa pictus", "Aurelissa picta var. montana"),
    known,
  ) is none
}

const harmless_marks = ".,;:()&-♀♂‐‑‒–—−．，；：（）＆－"

test "a name with any mark that a citation doesn't use is offered, and isn't taken as read" (
  drawn: Text,
) {
  doubts = "?~×≠“'[/=βн{drawn}".chars.list().filter(
    mark => mark is 'β' | 'н'
      or (unicode.is_punctuation_or_symbol(mark) and not harmless_marks.contains("{mark}"))
  )

  for mark in doubts {
    for name in ["{mark}Aurelissa picta", "Aurelissa {mark} picta", "Aurelissa picta{mark} Voss"] {
      expect (name, read_name(name, known)) == (name, none)
      expect suggestions(name, known).has("Aurelissa picta")
    }
  }
}

expect read_name(each("Aurelissa picta ♀", "Aurelissa\u{a0}picta: Thorne & Voss; 1901."), known)
  == "Aurelissa picta"
