import test_tabs { css, open_tab }
import ./drawer_helpers {
  add, back_to_rows, counts, download_csv, entries, four, heading, open_drawer, rows, seven,
  seven_rows,
}

with test_tabs

test "evidence is saved to the open row, and to no other with the same label" {
  set_time_limit(2m)
  tab = open_drawer(seven)
  tab.click("Open D1")
  expect heading(tab) == ["Specimen D1", "Today it could be any of 4 species"]
  tab.type("Caught in", "Great Wood")
  expect back_to_rows(tab)
    == [
      "D1 | Aurelissa picta 1908 | Great Wood | Chrysalba picta, Aurelissa montana |  | Ambiguous Check markings.",
    ] + seven_rows[1..]
  tab.click("Open D1")
  tab.type("Markings", "Spotted")
  expect tab.texts(css(".row-bar b")) == ["D1: Ready"]
  expect back_to_rows(tab)
    == ["D1 | Aurelissa picta 1908 | Great Wood, Spotted | Chrysalba picta |  | Ready"]
      + seven_rows[1..]
}

test "Back shows a row as it is now, or says that it has gone" {
  set_time_limit(2m)
  tab = open_drawer(seven)
  tab.click("Open D1")
  tab.click("Back to the drawer")
  tab.click("Open D1")
  tab.type("Caught in", "Gull Islands")
  tab.back()
  expect entries(tab)[0] == "Aurelissa insularis D1"
  tab.back()
  expect heading(tab) == ["Specimen D1", "Today it is Aurelissa insularis"]
  expect tab.value("Caught in") == "gull-islands"
  tab.click("Drawer")
  tab.click("Remove D1")
  tab.back()
  expect heading(tab) == ["Trace a label", "That specimen isn’t in the drawer"]
  expect back_to_rows(tab) == seven_rows[1..]
}

test "tracing a label without opening a row changes none, even just after one was open" {
  set_time_limit(2m)
  tab = open_drawer(seven)
  tab.click("Open D3")
  tab.click("Trace a label")
  expect tab.value("Name on the label") == ""
  for (name, date) in [("Taurella rex", "1990"), ("Aurelissa picta", "1925")] {
    tab.type("Name on the label", name)
    tab.type("Date on the label", date)
    tab.click("Trace it")
  }

  tab.click("Allow for older books")
  tab.type("Markings", "Striped")
  expect heading(tab) == ["Trace a label", "Today it is Aurelissa montana"]
  tab.click("Drawer")
  expect rows(tab) == seven_rows
}

test "older books are allowed for in one row, until its name or date is corrected" {
  set_time_limit(2m)
  tab = open_drawer(seven)
  tab.click("Open D6")
  tab.click("Allow for older books")
  tab.click("Correct it")
  tab.reload()
  expect heading(tab) == ["Specimen D6", "Today it is Aurelissa montana"]
  written = "D6 | Aurelissa picta 1925 · Ash Mountains"
  expect back_to_rows(tab)
    == seven_rows[..5] + [
      "{written} | Ash Mountains Older books allowed for | Aurelissa montana |  | Ready",
      seven_rows[6],
    ]
  tab.click("Open D6")
  tab.type("Date on the label", "1926")
  tab.click("Correct it")
  expect heading(tab) == ["Specimen D6", "The specimen doesn’t fit its label"]
  expect back_to_rows(tab)[5]
    == "{written} Traced as Aurelissa picta · 1926 | Ash Mountains | Chrysalba picta | Aurelissa montana | Doesn’t fit"
}

test "a row stays open through the slider, whatever its number, and keeps the filters" {
  set_time_limit(2m)
  tab = open_tab("/?page=drawer&only=red")
  add(tab, "É 1/2 & #3? | Chrysalba picta")
  tab.click("Open É 1/2 & #3?")
  tab.type("Year", "1910")
  expect heading(tab) == ["Specimen É 1/2 & #3?", "Today it is Chrysalba picta"]
  tab.click("Back to the drawer")
  expect tab.address() == "/?page=drawer&year=1910&only=red"
}

test "several tabs work on one drawer, and none loses another's work" {
  set_time_limit(2m)
  list = open_drawer(seven)
  (first, second) = (open_tab("/?page=trace&row=D1"), open_tab("/?page=trace&row=d1"))
  first.type("Caught in", "Great Wood")
  list.click("Remove D2")
  second.type("Markings", "Striped")
  add(list, "D8 | Chrysalba picta")
  for tab in [first, second] {
    expect heading(tab) == ["Specimen D1", "Today it is Aurelissa montana"]
  }

  expect entries(list) == ["Aurelissa montana D1", "Chrysalba picta D4, D8"]
  expect counts(list) == "All 7, Ready 3, Caution 1, Ambiguous 1, Doesn’t fit 1, Unknown name 1"
}

test "turning older books on and off is saved to the row, and never to the address" {
  set_time_limit(2m)
  tab = open_drawer(four)
  tab.click("Open A1")
  expect tab.address() == "/?page=trace&row=A1"
  tab.click("Allow for older books")
  expect tab.texts(css("h1, .row-bar b")) == ["Today it is Aurelissa montana", "A1: Ready"]
  expect tab.address() == "/?page=trace&row=A1"
  tab.click("Stop allowing for older books")
  expect tab.texts(css(".row-bar b")) == ["A1: Doesn’t fit"]
  expect tab.has_text(css(".caution"), "Aurelissa montana")
  expect tab.address() == "/?page=trace&row=A1"
  tab.reload()
  tab.click("Back to the drawer")
  cells = download_csv(tab)[3]
  expect cells[0] == "A1" and cells[7..10] == ["No", "Doesn’t fit", ""]
}

test "a label that's entered for a row that isn't in the drawer is traced on its own" {
  set_time_limit(2m)
  tab = open_drawer(four)
  before = rows(tab)
  tab.visit("/?page=trace&row=Z9")
  expect heading(tab) == ["Trace a label", "That specimen isn’t in the drawer"]
  tab.type("Name on the label", "Chrysalba picta")
  tab.type("Date on the label", "1950")
  tab.click("Trace it")
  expect tab.address() == "/?page=trace&name=Chrysalba+picta&date=1950"
  expect heading(tab) == ["Trace a label", "Today it is Chrysalba picta"]
  expect tab.count(css(".row-bar")) == 0
  tab.click("Drawer")
  expect rows(tab) == before and before.size == 4
}

test "an open row wins over a label in the address" {
  set_time_limit(2m)
  tab = open_drawer(four)
  tab.visit("/?page=trace&row=d4&name=Taurella+rex&date=1990&seen=red")
  expect heading(tab) == ["Specimen D4", "Today it is Chrysalba picta"]
  expect tab.texts(css(".row-bar b")) == ["D4: Ready"]
  expect tab.value("Name on the label") == "Chrysalba picta"
  expect tab.value("Date on the label") == "1950"
}
