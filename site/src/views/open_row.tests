import test_tabs { BrowserTab, css, open_tab }
import ./drawer_helpers {
  add, counts, download_csv, entries, four, numbers, open_drawer, rows, seven, seven_rows, slips_on,
}

with test_tabs

fn heading(tab: BrowserTab) -> List<Text> { tab.texts(css(".beside-form .kicker, h1")) }

fn back_to_rows(tab: BrowserTab) -> List<Text> {
  tab.click("Back to the drawer")
  rows(tab)
}

test "evidence is saved to the open row, and to no other with the same label" {
  set_time_limit(2m)
  tab = open_drawer(seven)
  tab.click("Open D1")
  expect heading(tab) == ["Specimen D1", "Today it could be any of 4 species"]
  tab.type("Caught in", "Great Wood")
  expect back_to_rows(tab)
    == [
      "D1 | Aurelissa picta 1908 | Great Wood | Chrysalba picta, Aurelissa montana |  | Ambiguous Check markings.",
    ] + seven_rows[1..]
  tab.click("Open D1")
  tab.type("Markings", "Spotted")
  expect tab.texts(css(".row-bar b")) == ["D1: Ready"]
  expect back_to_rows(tab)
    == ["D1 | Aurelissa picta 1908 | Great Wood, Spotted | Chrysalba picta |  | Ready"]
      + seven_rows[1..]
}

test "Back shows a row as it is now, or says that it has gone" {
  set_time_limit(2m)
  tab = open_drawer(seven)
  tab.click("Open D1")
  tab.click("Back to the drawer")
  tab.click("Open D1")
  tab.type("Caught in", "Gull Islands")
  tab.back()
  expect entries(tab)[0] == "Aurelissa insularis D1"
  tab.back()
  expect heading(tab) == ["Specimen D1", "Today it is Aurelissa insularis"]
  expect tab.value("Caught in") == "gull-islands"
  tab.click("Drawer")
  tab.click("Remove D1")
  tab.back()
  expect heading(tab) == ["Trace a label", "That specimen isn’t in the drawer"]
  expect back_to_rows(tab) == seven_rows[1..]
}

test "a suggestion corrects the open row, which keeps its evidence and what was pasted" {
  set_time_limit(2m)
  tab = open_drawer(seven)
  tab.click("Open D5")
  if each(true, false) {
    tab.click(css(".guesses button", text: "Aurelissa picta"))
  } else {
    tab.type("Name on the label", "Aurelissa pict")
    tab.press("down")
    tab.press("enter")
  }

  expect heading(tab) == ["Specimen D5", "Today it is Aurelissa insularis"]
  expect tab.texts(css(".as-pasted")) == ["Pasted as Aurelisa picta · 1908 · Gull Islands"]
  corrected = "D5 | Aurelisa picta 1908 · Gull Islands Traced as Aurelissa picta · 1908 | Gull Islands | Aurelissa insularis |  | Ready"
  expect back_to_rows(tab) == seven_rows[..4] + [corrected] + seven_rows[5..]
}

test "tracing a label without opening a row changes none, even just after one was open" {
  set_time_limit(2m)
  tab = open_drawer(seven)
  tab.click("Open D3")
  tab.click("Trace a label")
  expect tab.value("Name on the label") == ""
  for (name, date) in [("Taurella rex", "1990"), ("Aurelissa picta", "1925")] {
    tab.type("Name on the label", name)
    tab.type("Date on the label", date)
    tab.click("Trace it")
  }

  tab.click("Allow for older books")
  tab.type("Markings", "Striped")
  expect heading(tab) == ["Trace a label", "Today it is Aurelissa montana"]
  tab.click("Drawer")
  expect rows(tab) == seven_rows
}

test "older books are allowed for in one row, until its name or date is corrected" {
  set_time_limit(2m)
  tab = open_drawer(seven)
  tab.click("Open D6")
  tab.click("Allow for older books")
  tab.click("Correct it")
  tab.reload()
  expect heading(tab) == ["Specimen D6", "Today it is Aurelissa montana"]
  written = "D6 | Aurelissa picta 1925 · Ash Mountains"
  expect back_to_rows(tab)
    == seven_rows[..5] + [
      "{written} | Ash Mountains Older books allowed for | Aurelissa montana |  | Ready",
      seven_rows[6],
    ]
  tab.click("Open D6")
  tab.type("Date on the label", "1926")
  tab.click("Correct it")
  expect heading(tab) == ["Specimen D6", "The specimen doesn’t fit its label"]
  expect back_to_rows(tab)[5]
    == "{written} Traced as Aurelissa picta · 1926 | Ash Mountains | Chrysalba picta | Aurelissa montana | Doesn’t fit"
}

test "a row stays open through the slider, whatever its number, and keeps the filters" {
  set_time_limit(2m)
  tab = open_tab("/?page=drawer&only=red")
  add(tab, "É 1/2 & #3? | Chrysalba picta")
  tab.click("Open É 1/2 & #3?")
  tab.type("Year", "1910")
  expect heading(tab) == ["Specimen É 1/2 & #3?", "Today it is Chrysalba picta"]
  tab.click("Back to the drawer")
  expect tab.address() == "/?page=drawer&year=1910&only=red"
}

test "several tabs work on one drawer, and none loses another's work" {
  set_time_limit(2m)
  list = open_drawer(seven)
  (first, second) = (open_tab("/?page=trace&row=D1"), open_tab("/?page=trace&row=d1"))
  first.type("Caught in", "Great Wood")
  list.click("Remove D2")
  second.type("Markings", "Striped")
  add(list, "D8 | Chrysalba picta")
  for tab in [first, second] {
    expect heading(tab) == ["Specimen D1", "Today it is Aurelissa montana"]
  }

  expect entries(list) == ["Aurelissa montana D1", "Chrysalba picta D4, D8"]
  expect counts(list) == "All 7, Ready 3, Caution 1, Ambiguous 1, Doesn’t fit 1, Unknown name 1"
}

test "the next row to settle is the next that isn't Ready, and the tally takes in those that are settled" {
  set_time_limit(2m)
  tab = open_drawer(seven)
  tab.click("Ambiguous 2")
  tab.click("Open D1")
  tab.type("Caught in", "Great Wood")
  tab.type("Markings", "Spotted")
  tab.click("Next to settle")
  expect tab.texts(css(".row-bar b")) == ["D3: Caution"] and tab.value("Markings") == ""
  tab.type("Markings", "Spotted")
  expect tab.texts(css(".row-bar b")) == ["D3: Ready"]
  expect back_to_rows(tab) == [seven_rows[6]]
  expect entries(tab) == ["Aurelissa montana D2", "Chrysalba picta D1, D3, D4"]
}

test "the next row to settle wraps around" {
  set_time_limit(2m)
  tab = open_drawer(seven)
  tab.click("Open D7")
  for number in ["D1", "D3", "D5", "D6", "D7"] {
    tab.click("Next to settle")
    expect heading(tab)[0] == "Specimen {number}"
  }
}

test "the tracer says when there's no other row to settle" {
  set_time_limit(2m)
  tab = open_drawer("D1 | Aurelissa picta | 1908\nD4 | Chrysalba picta")
  tab.click("Open D4")
  expect not tab.is_visible("There’s no other row to settle.")
  for _ in 0..2 { tab.click("Next to settle") }
  expect heading(tab)[0] == "Specimen D1" and tab.is_visible("There’s no other row to settle.")
}

test "a correction that wasn't entered doesn't follow to the next row, even one with the same label" {
  set_time_limit(2m)
  tab = open_drawer("A | Aurelissa picta | 1908\nB | Aurelissa picta | 1908")
  tab.click("Open A")
  tab.type("Date on the label", "1925")
  tab.click("Next to settle")
  expect heading(tab)[0] == "Specimen B" and tab.value("Date on the label") == "1908"
}

const both_authors: List<Text> = ["Noctivella obscura Thorne", "Noctivella obscura Marchetti"]

test "a row whose author is abbreviated is offered the name with each author who coined it" {
  set_time_limit(2m)
  tab = open_drawer("N2 | Noctivella obscura March., 1930 | 1925")
  tab.click("Open N2")
  expect tab.texts(css(".row-bar b")) == ["N2: Unknown name"]
  expect tab.texts(css(".guesses button")) == both_authors
  is_thornes = each(false, true)
  picked = both_authors[if is_thornes { 0 } else { 1 }]
  if each(true, false) {
    tab.click(css(".guesses button", text: picked))
  } else {
    tab.type("Name on the label", "Noctivella obscura March.")
    tab.click(css("[role=option]", text: picked))
  }

  expect tab.value("Name on the label") == picked and tab.value("Date on the label") == "1925"
  (state, species) = (tab.texts(css(".row-bar b")), tab.texts(css(".candidate h3")))
  tab.click("Back to the drawer")
  tab.click("Print slips")
  if is_thornes {
    expect state == ["N2: Ready"] and tab.texts(css(".slips i")) == ["Noctivella obscura"]
  } else {
    expect state == ["N2: Ambiguous"] and tab.texts(css(".slips i")).is_empty()
    expect species == ["Noctivella obscura", "Filivora marchettii", "Filivora lucerna"]
  }
}

const three = """
  T1 | Aurelissa fumosa | 2000
  T2 | Aurelissa picta | 1925 | Ash Mountains
  T3 | Aurelissa picta | 1912
  """

const saved: List<Text> = ["Changes are saved to this row."]
const unsaved: List<Text> = ["Your correction isn’t saved yet."]

fn saving(tab: BrowserTab) -> List<Text> { tab.texts(css(".row-bar small")) }

test "going back to the drawer enters a typed name, unless it's blank" {
  set_time_limit(2m)
  tab = open_drawer(three)
  for name in ["Chrysalba picta", ""] {
    tab.click("Open T1")
    expect saving(tab) == saved
    tab.type("Name on the label", name)
    expect saving(tab) == unsaved
    expect back_to_rows(tab)[0]
      == "T1 | Aurelissa fumosa 2000 Traced as Chrysalba picta · 2000 |  | Chrysalba picta |  | Ready"
  }

  tab.click("Print slips")
  expect slips_on(tab) == ["T1 | Chrysalba picta | (Thorne, 1901) | Labeled Aurelissa fumosa"]
}

test "going on to the next row enters a typed date, for the row that it was typed for" {
  set_time_limit(2m)
  tab = open_drawer(three)
  tab.click("Open T2")
  tab.type("Date on the label", "1908")
  tab.click("Next to settle")
  expect tab.texts(css(".row-bar b")) == ["T3: Ambiguous"]
  expect tab.value("Date on the label") == "1912" and saving(tab) == saved
  tab.reload()
  expect back_to_rows(tab)[1]
    == "T2 | Aurelissa picta 1925 · Ash Mountains Traced as Aurelissa picta · 1908 | Ash Mountains | Aurelissa montana |  | Ready"
}

test "a suggestion on the page enters a typed date too, as one in the field's list does" {
  set_time_limit(2m)
  tab = open_drawer("D5 | Aurelisa picta | 1908")
  tab.click("Open D5")
  tab.type("Date on the label", "1925")
  tab.click(css(".guesses button", text: "Aurelissa picta"))
  expect tab.value("Date on the label") == "1925" and saving(tab) == saved
  expect tab.texts(css(".row-bar b")) == ["D5: Caution"]
}

test "a correction is entered even if there's no other row to settle, and turns older books off" {
  set_time_limit(2m)
  tab = open_drawer("D6 | Aurelissa picta | 1925 | Ash Mountains")
  tab.click("Open D6")
  tab.click("Allow for older books")
  tab.type("Date on the label", "1925 ")
  tab.click("Next to settle")
  expect tab.texts(css(".row-bar b")) == ["D6: Ready"] and saving(tab) == saved
  tab.type("Date on the label", "1926")
  tab.click("Next to settle")
  expect tab.texts(css(".row-bar b")) == ["D6: Doesn’t fit"] and saving(tab) == saved
}

test "corrections that are typed in several tabs at once each go to their own row, or to none" {
  set_time_limit(2m)
  list = open_drawer(three)
  [first, second, third] = ["T1", "t2", "T3"].map(
    number => open_tab("/?page=trace&row={number}")
  ) else {
    panic("three were opened")
  }

  first.type("Date on the label", "2001")
  second.type("Date on the label", "1908")
  third.type("Date on the label", "1913")
  list.click("Remove T1")
  second.click("Next to settle")
  expect third.value("Date on the label") == "1913" and saving(third) == unsaved
  for tab in [third, second, first] { tab.click("Back to the drawer") }
  expect rows(list).map(row => row.contains("Traced as Aurelissa picta · 1908")) == [true, false]
  expect rows(list).map(row => row.contains("Traced as Aurelissa picta · 1913")) == [false, true]
}

test "sorting the list changes neither the CSV file nor the next row to settle, and outlasts them" {
  set_time_limit(2m)
  tab = open_drawer(four)
  tab.click("Number")
  expect numbers(tab) == ["A1", "B2", "C3", "D4"]
  expect download_csv(tab)[1..].map(cells => cells[0]) == ["C3", "B2", "A1", "D4"]
  tab.click("Open C3")
  for opened in ["B2: Ambiguous", "A1: Doesn’t fit", "C3: Ambiguous"] {
    tab.click("Next to settle")
    expect tab.texts(css(".row-bar b")) == [opened]
  }

  tab.click("Back to the drawer")
  expect numbers(tab) == ["A1", "B2", "C3", "D4"]
}

test "turning older books on and off is saved to the row, and never to the address" {
  set_time_limit(2m)
  tab = open_drawer(four)
  tab.click("Open A1")
  expect tab.address() == "/?page=trace&row=A1"
  tab.click("Allow for older books")
  expect tab.texts(css("h1, .row-bar b")) == ["Today it is Aurelissa montana", "A1: Ready"]
  expect tab.address() == "/?page=trace&row=A1"
  tab.click("Stop allowing for older books")
  expect tab.texts(css(".row-bar b")) == ["A1: Doesn’t fit"]
  expect tab.has_text(css(".caution"), "Aurelissa montana")
  expect tab.address() == "/?page=trace&row=A1"
  tab.reload()
  tab.click("Back to the drawer")
  cells = download_csv(tab)[3]
  expect cells[0] == "A1" and cells[7..10] == ["No", "Doesn’t fit", ""]
}

test "a label that's entered for a row that isn't in the drawer is traced on its own" {
  set_time_limit(2m)
  tab = open_drawer(four)
  before = rows(tab)
  tab.visit("/?page=trace&row=Z9")
  expect heading(tab) == ["Trace a label", "That specimen isn’t in the drawer"]
  tab.type("Name on the label", "Chrysalba picta")
  tab.type("Date on the label", "1950")
  tab.click("Trace it")
  expect tab.address() == "/?page=trace&name=Chrysalba+picta&date=1950"
  expect heading(tab) == ["Trace a label", "Today it is Chrysalba picta"]
  expect tab.count(css(".row-bar")) == 0
  tab.click("Drawer")
  expect rows(tab) == before and before.size == 4
}

test "an open row wins over a label in the address" {
  set_time_limit(2m)
  tab = open_drawer(four)
  tab.visit("/?page=trace&row=d4&name=Taurella+rex&date=1990&seen=red")
  expect heading(tab) == ["Specimen D4", "Today it is Chrysalba picta"]
  expect tab.texts(css(".row-bar b")) == ["D4: Ready"]
  expect tab.value("Name on the label") == "Chrysalba picta"
  expect tab.value("Date on the label") == "1950"
}
