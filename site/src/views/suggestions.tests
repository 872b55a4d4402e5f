import test_tabs { css, open_tab }
import ./drawer_helpers { back_to_rows, heading, open_drawer, seven, seven_rows }
import ./label_helpers { trace_on }

with test_tabs

test "a misspelled name gets suggestions, which keep the date" {
  set_time_limit(2m)
  tab = open_tab("/?page=trace")
  trace_on(tab, "Tyrannosaurus", "1925")
  expect tab.has_text(css(".standfirst"), "Nothing in the catalog")
    and tab.count(css(".ribbon")) == 0
  trace_on(tab, "Aurelisa pictus", "1925")
  tab.click(css(".guesses a", text: "Aurelissa picta"))
  expect tab.texts(css("h1")) == ["Today it is Chrysalba picta"]
}

test "picking a suggested name moves on to the date" {
  tab = open_tab("/?page=trace")
  tab.type("Name on the label", "C. picta")
  tab.press("down")
  tab.press("enter")
  expect tab.value("Name on the label") == "Chrysalba picta" and tab.is_focused("Date on the label")
}

test "the name that a label abbreviates is among those that are offered" {
  (typed, meant) = each(
    ("Serravia+s.", "Serravia speciosa"),
    ("Noctivella+marchetti", "Noctivella marchettii"),
    ("Aurelissa", "Aurelissa picta"),
  )
  tab = open_tab("/?page=trace&name={typed}")
  expect tab.texts(css(".guesses a")).has(meant)
}

test "the field's list has the first eight names that fit, and the page has them all" {
  set_time_limit(2m)
  tab = open_tab("/?page=trace")
  tab.type("Name on the label", "Ocellina")
  listed = tab.texts(css("[role=option]"))
  expect listed.size == 8 and listed[0] == "Ocellina acuta" and listed[7] == "Ocellina dilaticeps"
  tab.press("enter")
  offered = tab.texts(css(".guesses a"))
  expect offered.size == 25 and offered == offered.sorted() and offered[..8] == listed
}

test "a suggested name keeps the label's author" {
  set_time_limit(2m)
  tab = open_tab("/?page=trace&name=N.+obscura+Marchetti&date=1960")
  tab.click(css(".guesses a", text: "Noctivella obscura"))
  expect tab.texts(css("h1")) == ["Today it could be any of 3 species"]
}

test "however an unsure name is put right, it's traced as if it had been typed in full" {
  set_time_limit(3m)
  tab = open_tab("/?page=trace&name=Noctivella+obscura+Marchetti&date=1960")
  in_full = tab.texts(css("h1, .standfirst, .candidate h3"))
  for unsure in ["N. obscura", "Noctivela obscura", "Noctivella obscura?"] {
    for is_picked_in_the_field in [true, false] {
      tab.click("Trace a label")
      tab.type("Date on the label", "1960")
      tab.type("Name on the label", "{unsure} Marchetti, 1930")
      if is_picked_in_the_field { tab.press("down") }
      tab.press("enter")
      if is_picked_in_the_field {
        tab.click("Trace it")
      } else {
        tab.click(css(".guesses li:first-child a"))
      }

      expect tab.texts(css("h1, .standfirst, .candidate h3")) == in_full
    }
  }
}

test "the page and the field offer a name with each of its authors, just when that's in doubt" {
  set_time_limit(2m)
  both: List<Text> = ["Noctivella obscura Thorne", "Noctivella obscura Marchetti"]
  cases: List<(Text, List<Text>, Text)> = [
    ("Noctivella obscura Marcheti", both, both[0]),
    ("N. obscura March.", both, both[0]),
    ("Noctivela obscura", ["Noctivella obscura"], "Noctivella obscura"),
    ("N. obscura Marchetti", ["Noctivella obscura"], both[1]),
    ("Chrysalba picta Th.", ["Chrysalba picta", "Aurelissa picta"], "Chrysalba picta"),
  ]

  tab = open_tab("/?page=trace")
  for (typed, offered, first_entered) in cases {
    tab.type("Name on the label", typed)
    expect tab.texts(css("[role=option]")) == offered
    tab.press("enter")
    expect tab.texts(css(".guesses a")) == offered
    tab.click(css(".guesses li:first-child a"))
    expect tab.value("Name on the label") == first_entered
  }
}

test "a suggestion corrects the open row, which keeps its evidence and what was pasted" {
  set_time_limit(2m)
  tab = open_drawer(seven)
  tab.click("Open D5")
  if each(true, false) {
    tab.click(css(".guesses button", text: "Aurelissa picta"))
  } else {
    tab.type("Name on the label", "Aurelissa pict")
    tab.press("down")
    tab.press("enter")
  }

  expect heading(tab) == ["Specimen D5", "Today it is Aurelissa insularis"]
  expect tab.texts(css(".as-pasted")) == ["Pasted as Aurelisa picta · 1908 · Gull Islands"]
  corrected = "D5 | Aurelisa picta 1908 · Gull Islands Traced as Aurelissa picta · 1908 | Gull Islands | Aurelissa insularis |  | Ready"
  expect back_to_rows(tab) == seven_rows[..4] + [corrected] + seven_rows[5..]
}

const both_authors: List<Text> = ["Noctivella obscura Thorne", "Noctivella obscura Marchetti"]

test "a row whose author is abbreviated is offered the name with each author who coined it" {
  set_time_limit(2m)
  tab = open_drawer("N2 | Noctivella obscura March., 1930 | 1925")
  tab.click("Open N2")
  expect tab.texts(css(".row-bar b")) == ["N2: Unknown name"]
  expect tab.texts(css(".guesses button")) == both_authors
  is_thornes = each(false, true)
  picked = both_authors[if is_thornes { 0 } else { 1 }]
  if each(true, false) {
    tab.click(css(".guesses button", text: picked))
  } else {
    tab.type("Name on the label", "Noctivella obscura March.")
    tab.click(css("[role=option]", text: picked))
  }

  expect tab.value("Name on the label") == picked and tab.value("Date on the label") == "1925"
  (state, species) = (tab.texts(css(".row-bar b")), tab.texts(css(".candidate h3")))
  tab.click("Back to the drawer")
  tab.click("Print slips")
  if is_thornes {
    expect state == ["N2: Ready"] and tab.texts(css(".slips i")) == ["Noctivella obscura"]
  } else {
    expect state == ["N2: Ambiguous"] and tab.texts(css(".slips i")).is_empty()
    expect species == ["Noctivella obscura", "Filivora marchettii", "Filivora lucerna"]
  }
}
